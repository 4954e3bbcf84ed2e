.small-print {
  display: grid;
  grid-template-columns: repeat(auto-fit, minmax(min(100%, 20rem), 1fr));
  gap: 24px 48px;
  margin-top: 36px;
  padding: 32px 0;
  border-top: 1px solid var(--rule);
  color: var(--quiet);
  line-height: 1.55;
}

h2 { font-size: 24px }
p, ul { margin: 10px 0 0; padding: 0; list-style: none }
b { color: var(--ivory); font-weight: normal }
li { margin: 0 }
li b { display: inline-block; width: 5.2rem }
li::before { content: ""; display: inline-block; width: 10px; height: 10px; margin-right: 8px; border-radius: 2px; background: var(--land) }

p { margin: 0; font: 15px / 1.25 var(--font-heading); font-variant-numeric: inherit; text-align: center }
.lasted { font-style: italic }
.drought { margin: auto 0; padding: 14px 0; border-block: 2px solid var(--drought-line); color: #a3360a; font-size: 17px; font-style: italic }

.growth { display: grid; flex: 1; margin-top: 6px; font-size: 12.5px; line-height: 1.3 }
dl { display: grid; grid-template-columns: 1fr; align-content: space-evenly; gap: 0 14px; margin: 0; padding: 4px 0; border-top: 1px solid #d9c08c }
dl div { display: flex; flex-wrap: wrap; align-items: baseline; column-gap: 4px }
dt { margin: 0; color: inherit; font-size: inherit; font-weight: normal }
dd { margin: 0 0 0 auto; font: 1.15em / 1.2 var(--font-heading); font-variant-numeric: inherit }
.hill dd::before { content: ""; display: inline-block; width: 10px; height: 10px; margin-right: 5px; border: 1px solid; border-radius: 3px; background: var(--land) }

/* These are the page's rose, mint and blue, dark enough to read on ivory. */
.above { color: #a8405c }
.below { color: #1c7358 }
.away { color: #2d6596 }

@container (width > 720px) {
  p { font-size: 18px }
  .growth { font-size: 15px }
}

@media (max-width: 600px) {
  .growth { grid-template-columns: 1fr 1fr; column-gap: 14px; font-size: 12px }
  .lime { grid-column: span 2; grid-template: auto auto / 1fr 1fr; grid-auto-flow: column }
  .drought { margin: 10px 0 }
}

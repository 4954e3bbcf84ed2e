header { display: flex; align-items: center; justify-content: space-between; gap: 10px 24px; padding: 10px 2px }
h1 { margin: 0; color: var(--rose); font: 30px / 1.1 var(--font-heading) }
h1 em { color: var(--mint) }
p, dt { margin: 0; color: var(--quiet); font-size: 13px; line-height: 1.35 }
dl { display: flex; gap: 20px; margin: 0 }
dd { margin: 0; font: 26px / 1.15 var(--font-heading); font-variant-numeric: inherit; white-space: nowrap }

/* Fixed widths keep the figures from jostling each other while time runs. */
.now { width: 9rem }
.wait { width: 16rem; text-align: right }

@media (max-width: 800px) {
  header { flex-wrap: wrap }
  h1 { font-size: 26px }
  dl { flex: 1; justify-content: space-between; gap: 8px }
  dd { font-size: 20px }
  .now, .wait { width: auto }
}

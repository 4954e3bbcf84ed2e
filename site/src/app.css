main { max-width: 1720px; margin: 0 auto; padding: 0 20px; background: none; color: inherit }

/* The pictures take whatever height the masthead and the dock leave. */
.pictures {
  --height: clamp(520px, min(100dvh - 200px, 48vw), 860px);

  display: grid;
  grid-template: var(--height) / min(var(--height) * 800 / 660, 54%) minmax(0, 1fr);
  gap: 10px;
}

.panels {
  display: grid;
  grid-template:
    "drop cutaway" minmax(0, 1.35fr)
    "sliders cutaway" auto
    "curves ledger" minmax(180px, 1fr)
    / minmax(0, 1.6fr) minmax(0, 1fr);
  gap: 10px;
}

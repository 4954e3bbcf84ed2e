main { max-width: 1720px; margin: 0 auto; padding: 0 20px; background: none; color: inherit }

/* The pictures take whatever height the masthead and the dock leave. */
.pictures {
  --height: clamp(520px, min(100dvh - 200px, 48vw), 860px);

  display: grid;
  grid-template: var(--height) / min(var(--height) * 800 / 660, 54%) minmax(0, 1fr);
  gap: 10px;
}

.main-picture { min-height: 0; outline: none }

.panels {
  display: grid;
  grid-template:
    "drop cutaway" minmax(0, 1.35fr)
    "sliders cutaway" auto
    "curves ledger" minmax(180px, 1fr)
    / minmax(0, 1.6fr) minmax(0, 1fr);
  gap: 10px;
}

@media (max-width: 1200px) {
  .pictures { grid-template-columns: 50% minmax(0, 1fr) }
}

@media (max-width: 980px) {
  .pictures { grid-template: auto 560px / minmax(0, 1fr) }
}

@media (max-width: 600px) {
  main { padding: 0 12px }
  .pictures { grid-template-rows: auto }
  .panels { grid-template: "sliders" auto "drop" 240px "curves" 210px "cutaway" 460px "ledger" 200px / minmax(0, 1fr) }
}

.sliders { grid-area: sliders; gap: 0 }
.slider { display: grid; grid-template-columns: 58px minmax(0, 1fr) 112px; align-items: center; gap: 8px; min-height: 26px }
b { font-weight: normal }
.slider :global(input) { width: 100%; height: 26px; min-height: 0; margin: 0; scroll-margin-bottom: var(--dock-clearance) }
.reading { color: var(--quiet); font-size: 13px; text-align: right; white-space: nowrap }

/* The height is fixed, so that the sliders stay put whatever the words say. */
.inflow { height: 28px; margin: 0; color: var(--quiet); font-size: 12px; line-height: 14px; white-space: nowrap }
.inflow b { display: block; color: var(--water) }

@media (pointer: coarse) {
  .slider :global(input) { height: 36px }
}

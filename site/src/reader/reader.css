.reader {
  container-type: inline-size;
  position: relative;
  isolation: isolate;
  display: grid;
  grid-template: "lintel lintel" 40px "specimen card" minmax(0, 1fr) / minmax(0, 1fr) max(36%, 204px);
  height: 100%;
  border-radius: 14px;
  overflow: clip;
}

/* The reader, and any button in it that takes the focus, is scrolled clear of the dock. */
.reader { scroll-margin-bottom: 130px }
button { scroll-margin-bottom: var(--dock-clearance) }

.wall { position: absolute; z-index: -1; width: 100%; height: 100% }
.frieze { stroke: #c9a25e; stroke-width: 2 }

.lintel { grid-area: lintel; display: flex; align-items: center; justify-content: space-between; padding: 0 6px 0 14px; border-bottom: 2px solid #c9a25e; background: var(--panel); white-space: nowrap }
.lintel h2 { overflow: hidden; text-overflow: ellipsis }
.lintel button { flex: none; border-radius: 20px }

.band-card {
  grid-area: card;
  display: flex;
  flex-direction: column;
  margin: 12px 12px 12px 0;
  padding: 12px;
  border: 2px solid #b8945a;
  border-radius: 12px;
  background: #fbf3e4;
  box-shadow: inset 0 0 0 3px #fbf3e4, inset 0 0 0 4px #2b756680, 0 4px 0 #06302e50;
  color: #1b5248;
}

h3 { margin: 0 0 4px; color: #a8405c; font: clamp(20px, 3.8cqw, 32px) / 1.2 var(--font-heading); font-variant-numeric: inherit; text-align: center }
h3.bare { margin: auto; font-style: italic }
.steps { display: flex; gap: 6px; margin-bottom: 6px }
.steps button { flex: 1; padding-inline: 4px; touch-action: manipulation }
.band-card button { border: 1px solid #b8945a; border-radius: 20px; background: #1f6459; color: var(--ivory); outline-color: #a8405c }
.band-card button:hover { background: #2b7566 }
.band-card button[aria-disabled=true] { opacity: 0.45; cursor: default }
.band-card .to-end { flex: none; background: #f9d5d8; color: #7c2640 }
.band-card .to-end:hover { background: #f5bcc4 }

@media (max-width: 1100px) {
  .reader { scroll-margin-bottom: 165px }
}

@media (max-width: 980px) {
  .reader { height: clamp(520px, 100dvh - 300px, 82vw) }
}

@media (max-width: 600px) {
  .reader { grid-template: "lintel" 40px "specimen" auto "card" auto / minmax(0, 1fr); height: auto }
  .band-card { margin: 0 8px 10px }
}

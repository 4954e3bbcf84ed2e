@import "stet/look";

@palette { color: #5fc4a2 }

/* Rose always means the ceiling, mint the floor, and blue the water that carries the rest away. */
:root {
  --night: #0c1f1f;
  --panel: #122c2b;
  --rule: #2a4b47;
  --ivory: #f8f0e1;
  --quiet: #a4c0b7;
  --brass: #dfbd7d;
  --rose: #f5a9b5;
  --mint: #9fe3c6;
  --water: #93c2e6;
  --drought: #ef8f4f;

  /* A drought's mark in the stone is darker, since it lies on pale bands and on ivory. */
  --drought-line: #d9480f;

  /* A control that takes the focus is scrolled this far up the window, to be clear of the dock. */
  --dock-clearance: 200px;

  --font-heading: "Iowan Old Style", "Palatino Linotype", Palatino, Georgia, "Liberation Serif", serif;
  --font-size: 14px;
  --radius: 10px;
}

.land-heath { --land: #b79ac9 }
.land-birches { --land: #b4dfa4 }
.land-forest { --land: #55ab8b }
.land-pasture { --land: #eedc94 }
.land-village { --land: #f7bdbd }
.land-town { --land: #d97c93 }
.land-ruins { --land: #a5adb3 }

html { background: var(--night) }

body {
  background: radial-gradient(120% 70vh at 30% 0, #173836, transparent) no-repeat var(--night);
  color: var(--ivory);
  font-variant-numeric: lining-nums tabular-nums;
}

/* The table, the dialog and the fields take their colors from these. */
:root:has(.dark), main.dark {
  --background: var(--night);
  --card: var(--panel);
  --popover: var(--panel);
  --muted: var(--panel);
  --secondary: var(--rule);
  --border: var(--rule);
}

.panel {
  display: flex;
  flex-direction: column;
  gap: 4px;
  min-width: 0;
  min-height: 0;
  padding: 9px 14px 10px;
  border: 1px solid var(--rule);
  border-radius: 14px;
  background: var(--panel);
}

h2 { margin: 0; color: var(--brass); font: italic 1.05rem / 1.25 var(--font-heading) }
dialog h2 { margin-bottom: 14px; font-size: 1.3rem }
h2 small { color: var(--quiet); font: 12px var(--font-sans); letter-spacing: 0; margin-left: 4px }

.panel > svg { flex: 1 1 0; width: 100%; min-height: 0 }
.panel text { fill: var(--quiet); font-size: 12px }

/* Forced colors change a panel's background, but not its picture's words. Some lie over the stone. */
@media (forced-colors: active) {
  .panel text { fill: CanvasText; stroke: Canvas; stroke-width: 3; stroke-linejoin: round; paint-order: stroke }
}

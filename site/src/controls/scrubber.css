.scrubber { flex: 1; min-width: 0; padding: 0 24px 0 10px }
.track { position: relative; height: 30px }
.track > svg { display: block; width: 100%; height: 100%; border-radius: 0 0 4px 4px }
.age { fill: var(--land) }
.ticks { stroke: var(--quiet); vector-effect: non-scaling-stroke; opacity: 0.7 }
.pin { --tone: var(--brass); position: absolute; top: 4px; width: 11px; height: 11px; margin-left: -5.5px; border-radius: 50% 50% 0; background: var(--tone); rotate: 45deg }
.pin.drought { --tone: var(--drought) }
.pin.cup { --tone: var(--water) }
.future { position: absolute; inset: 0; background: color-mix(in srgb, var(--night) 40%, transparent) }

/* The needle stands where the future begins. The slider itself is unseen, and only takes input. */
.future::before {
  content: "";
  position: absolute;
  inset: -5px auto -5px calc(var(--needle-width) / -2);
  width: var(--needle-width);
  border-radius: calc(var(--needle-width) / 2);
  background:
    radial-gradient(circle at 50% 31px, var(--night) 3px, var(--ivory) 4px 8px, transparent 9px),
    linear-gradient(var(--ivory) 0 0) center top / 2px 30px no-repeat;
}

/* The ring is raised over the stages' marks, and leaves presses to the slider beneath it. */
.track:has(:global(:focus-visible)) .future::before { z-index: 1; outline: 2px solid var(--mint); pointer-events: none }

/* The slider reaches half a needle past each end, so that its thumb stays under the needle. */
.track :global(input) {
  position: absolute;
  inset: -8px calc(var(--needle-width) / -2);
  width: calc(100% + var(--needle-width));
  max-width: none;
  height: 44px;
  margin: 0;
  opacity: 0;
  cursor: ew-resize;
}

.track :global(input)::-webkit-slider-thumb { width: var(--needle-width); height: 44px }
.track :global(input)::-moz-range-thumb { width: var(--needle-width); height: 44px }

.stages { position: relative; height: 24px; margin-top: 3px }

.stages button {
  position: absolute;
  width: auto;
  padding: 3px 6px;
  border-left: 1px solid var(--rule);
  border-radius: 0;
  color: var(--quiet);
  font: italic 15px / 18px var(--font-heading);
  white-space: nowrap;
}

.stages button:is(:hover, [aria-current="true"]) { border-color: var(--brass); color: var(--brass) }

@media (max-width: 1100px) {
  .scrubber { padding-right: 46px }
}

@media (max-width: 800px) {
  .scrubber { padding-right: 10px }
  .stages { display: flex; flex-wrap: wrap; justify-content: space-between; column-gap: 6px; height: auto; margin-inline: -8px }
  .stages button { position: static; padding-inline: 0; border: 0; font-size: 13px }
}

/* The names run on under the play button, which moves up for them. They only wrap in a wide font. */
@media (width < 360px) {
  .stages { margin-left: -66px }
}

/* Forced colors would wipe out backgrounds, so the marks mix their own from the theme's. */
@media (forced-colors: active) {
  .pin, .future::before { forced-color-adjust: none }

  /* A pin keeps a tint of its color, and stands clear of the ticks and of the future's veil. */
  .pin { z-index: 1; background: color-mix(in srgb, var(--tone) 55%, CanvasText); box-shadow: 0 0 0 1px Canvas; pointer-events: none }

  .future::before {
    background:
      radial-gradient(circle at 50% 31px, Canvas 3px, CanvasText 4px 7.5px, Canvas 8px 9px, transparent 9.5px),
      linear-gradient(CanvasText 0 0) center top / 2px 30px no-repeat;
  }

  /* Here the pins lie over the needle, so it isn't raised with its ring, or it would cut across one. */
  .track:has(:global(:focus-visible)) .future::before { z-index: auto; outline-color: Highlight }

  .stages button[aria-current="true"] { border-color: Highlight; color: HighlightText }
}

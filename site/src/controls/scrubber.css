.scrubber { flex: 1; min-width: 0; padding: 0 24px 0 10px }
.track { position: relative; height: 30px }
.track > svg { display: block; width: 100%; height: 100%; border-radius: 0 0 4px 4px }
.age { fill: var(--land) }
.ticks { stroke: var(--quiet); vector-effect: non-scaling-stroke; opacity: 0.7 }
.future { position: absolute; inset: 0; background: var(--night); opacity: 0.4 }

input {
  position: absolute;
  inset: -5px -10px;
  width: calc(100% + 20px);
  max-width: none;
  height: 40px;
  margin: 0;
  background: none;
  cursor: ew-resize;
  appearance: none;

  --needle: radial-gradient(circle at 50% 31px, var(--night) 3px, var(--ivory) 4px 8px, transparent 9px),
    linear-gradient(var(--ivory) 0 0) center top / 2px 30px no-repeat;
}

input::-webkit-slider-runnable-track { all: unset; height: 40px }
input::-moz-range-track, input::-moz-range-progress { all: unset }
input::-webkit-slider-thumb { all: unset; width: 20px; height: 40px; background: var(--needle); appearance: none }
input::-moz-range-thumb { all: unset; width: 20px; height: 40px; background: var(--needle) }

.stages { position: relative; height: 24px; margin-top: 3px }

.stages button {
  position: absolute;
  width: auto;
  padding: 3px 6px;
  border-left: 1px solid var(--rule);
  border-radius: 0;
  color: var(--quiet);
  font: italic 15px / 18px var(--font-heading);
  white-space: nowrap;
}

.stages button:is(:hover, [aria-current="true"]) { border-color: var(--brass); color: var(--brass) }

@media (max-width: 800px) {
  .scrubber { padding-right: 10px }
  .stages { display: flex; justify-content: space-between; margin-inline: -10px }
  .stages button { position: static; padding-inline: 2px; border: 0; font-size: 13px }
}

.sliders { grid-area: sliders }
.slider { display: grid; grid-template-columns: 58px minmax(0, 1fr) 112px; align-items: center; gap: 8px; min-height: 26px }
b { font-weight: normal }
input { width: 100%; height: 26px; min-height: 0; margin: 0 }
.reading { color: var(--quiet); font-size: 13px; text-align: right; white-space: nowrap }

@media (pointer: coarse) {
  input { height: 36px }
}

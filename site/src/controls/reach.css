.acts { display: flex; flex: none; gap: 8px }
.acts button { border: 1px solid var(--tone); border-radius: 20px; background: color-mix(in srgb, var(--tone) 16%, var(--night)); color: var(--ivory) }
.acts button:hover:enabled { background: color-mix(in srgb, var(--tone) 32%, var(--night)) }
.drought { --tone: var(--drought); min-width: 11rem }
.cup { --tone: var(--water) }
.caption { flex: 1; margin: 0; font: 17px / 1.15 var(--font-heading) }
.caption i { color: var(--quiet) }
.caption button { font: italic 15px var(--font-heading) }

@media (max-width: 1100px) {
  .caption { flex-basis: 100%; order: 1; min-height: 2.3em; font-size: 15px }
}

@media (max-width: 800px) {
  .acts { flex-basis: 100% }
  .acts button { flex: 1; min-width: 0; padding-inline: 4px }
}

@media (width < 360px) {
  .acts button { gap: 4px; font-size: 13px }
}

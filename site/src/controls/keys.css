footer { padding: 20px 0 28px; border-top: 1px solid var(--rule); color: var(--quiet) }
footer :global(dl) { display: flex; flex-flow: row wrap; align-items: center; gap: 8px 28px }

@media (pointer: coarse) {
  footer { display: none }
}

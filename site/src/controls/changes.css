.changes { margin-top: 36px; outline: none }
header { display: flex; align-items: center; justify-content: space-between; margin-bottom: 10px }
h2 { font-size: 24px }
p { margin: 0; color: var(--quiet) }

/* The table gives its "Sort by" no ring of its own. */
.change-list :global(select:focus-visible) { outline-color: var(--ring) }

/* Here the list all but fills the window's width, and a ring outside it would be out of sight. */
@media (max-width: 600px) {
  .change-list:focus-visible { outline-offset: -2px }
}

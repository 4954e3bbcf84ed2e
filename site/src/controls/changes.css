.changes { margin-top: 36px; outline: none }
header { display: flex; align-items: center; justify-content: space-between; margin-bottom: 10px }
h2 { font-size: 24px }
p { margin: 0; color: var(--quiet) }

.fix { background: var(--orange); color: var(--sheet) }
.fix:hover { filter: brightness(1.1) }

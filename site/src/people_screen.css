.lookup > button { align-self: end }
.lookup > :global(div) { flex: 1 1 12rem }

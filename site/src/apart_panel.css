section { margin-top: 1.5rem }
form > button { align-self: end }
.guest-field { flex: 1 1 12rem }
.guest-field :global(input) { width: 100% }

.description { white-space: pre-line; overflow-wrap: anywhere }
ol { display: grid; gap: 0.5rem }
li::marker { color: var(--primary-text); font-weight: 700 }
.invitation { --aside-width: 28rem }
.tonight { gap: 1.25rem }

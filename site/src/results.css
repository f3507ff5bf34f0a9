.verdict { --gap: 0.5rem; text-align: center }
.verdict h2 { font-size: clamp(2rem, 6vw, 2.75rem) }
.verdict p { margin-inline: auto }
.matches { display: grid; grid-template-columns: repeat(auto-fit, minmax(min(20rem, 100%), 1fr)); gap: 1rem }
article { border-color: var(--interest); background: color-mix(in srgb, var(--interest) 5%, var(--card)) }
article p { margin: 0 }
.interest { display: flex; align-items: center; gap: 0.5rem; color: var(--interest); font-size: 0.9rem; font-weight: 600 }

.controls { display: flex; flex-wrap: wrap; align-items: center; justify-content: space-between; gap: 1.25rem }
.stack { --gap: 0.25rem }
h2 { font-size: 2.25rem }
.time { font-size: 1.5rem }
button { flex-grow: 1; min-height: 3rem; padding-inline: 1.5rem; background: #ffffff26; color: inherit }
.glow { background: var(--candle); color: #2e1027; font-weight: 700 }

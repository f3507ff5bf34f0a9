article { --gap: 0.75rem }
.heading { display: flex; align-items: center; justify-content: space-between; gap: 1rem }
.heading small { flex: none; text-align: end }

/* It doesn't wrap, so that "Hide card" is where "Open card" was, even on the narrowest phone. */
.row { flex-wrap: nowrap; gap: 0 }
.row button { flex: none }
.status { white-space: normal }

.choices { display: grid; grid-template-columns: 1fr 1fr; gap: 0.5rem }
@media (min-width: 40rem) { .choices { grid-template-columns: repeat(4, 1fr) } }
.choices button {
  width: 100%;
  min-height: 3rem;
  border: 1px solid var(--border);
  background: none;
  color: var(--interest);
  font-weight: 600;
}
.choices button:hover { border-color: var(--interest) }
.choices button[aria-pressed=true] { background: var(--interest); color: var(--card) }

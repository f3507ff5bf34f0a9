.listings {
  display: grid;
  grid-template-columns: repeat(auto-fill, minmax(min(24rem, 100%), 1fr));
  gap: 1rem;
  padding: 0;
}
li { position: relative; display: flex; align-items: start; gap: 1.25rem; margin: 0 }
li:hover { border-color: var(--primary) }
li > div { min-width: 0; overflow-wrap: anywhere }
li p { margin: 0 }
li .row { margin-top: 0.5rem }

/* The title's link covers its whole card. */
h3 a { color: inherit; text-decoration: none }
h3 a::after { content: ""; position: absolute; inset: 0 }

li .leaf { display: grid; flex: none; width: 4.75rem; padding: 0.75rem 0; border-radius: var(--radius); text-align: center }
.leaf b { font: 700 2.25rem/1 var(--font-heading) }

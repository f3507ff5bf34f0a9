main.display {
  display: flex;
  flex-direction: column;
  gap: 0.5em;
  min-height: 100dvh;
  padding: 1.5em 2em;
  border-radius: 0;
  font-size: clamp(min(1rem, 4vh), 1.9vw, 2.5rem);
}
.display > .eyebrow { font-size: 0.8em; text-decoration: none }
.headline { display: flex; flex-wrap: wrap; align-items: baseline; justify-content: space-between; font-size: 3em }
.headline h1 { font-size: 1em }

/* What's left of the screen. A scroll bar would narrow the plan while it's being measured. */
#space { flex: 1 1 0px; overflow: auto; scrollbar-width: none }

.announcement { margin: auto; text-align: center; font-size: 1.5em }
.announcement h1 { font-size: 2.75em }

main.display {
  display: flex;
  flex-direction: column;
  gap: 0.5em;
  min-height: 100dvh;
  padding: 1.5em 2em;
  border-radius: 0;
  font-size: clamp(1rem, 1.9vw, 2.5rem);
}
.display > .eyebrow { font-size: 0.8em; text-decoration: none }
.headline { display: flex; flex-wrap: wrap; align-items: baseline; justify-content: space-between; font-size: 3em }
.headline h1 { font-size: 1em }
.announcement { margin: auto; text-align: center; font-size: 1.5em }
.announcement h1 { font-size: 2.75em }

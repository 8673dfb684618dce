.page { max-width: 86rem; margin-inline: auto; padding: 0 1.25rem 2rem; background: none }

.masthead {
  display: flex;
  flex-wrap: wrap;
  align-items: center;
  gap: 0.2rem 2rem;
  padding-block: 0.7rem;
}

h1 { margin: 0; font-size: 1.3rem; letter-spacing: -0.01em }
.toolbar { display: flex; margin-left: auto }

.brief, .brief ul { display: flex; flex-wrap: wrap; gap: 0.3rem 0.9rem }
.brief { grid-column: 1 / -1; justify-content: space-between }
.brief p, .brief ul, .brief li { margin: 0; padding: 0 }
.brief li { display: flex; align-items: center; gap: 0.3rem; color: var(--muted-foreground) }
.brief b { font-size: 0.85rem; font-weight: 500 }
.brief li.met { color: var(--sharp) }
.brief :global(svg) { width: 1rem; height: 1rem }

/* The picture narrows in a short window, so that the side view still shows beneath it. */
.bench {
  display: grid;
  grid-template-columns: min(50%, max(35rem, (100vh - 400px) * 1.5)) minmax(0, 1fr);
  align-items: start;
  gap: 0.75rem;
  margin: 0;
  padding: 0;
}

.results, .controls, .details { display: grid; grid-template-columns: minmax(0, 1fr); gap: 0.75rem }
.results { position: sticky; top: 0.75rem }

.viewfinder {
  container-type: inline-size;
  overflow: hidden;
  border: 1px solid var(--line);
  border-radius: 12px;
  background: #000;
}

@media (width < 760px) {
  .page { padding-inline: 0.6rem }
  .masthead { column-gap: 0 }
  h1 { font-size: 1.15rem }
  .masthead > :global([role="tablist"]) { order: 1; width: 100% }
  .bench { grid-template-columns: minmax(0, 1fr) }
  .results, .controls { display: contents }
  .results > :global(.panel), .details { order: 1 }
}

/* On a phone, the picture stays in view while the dials scroll under it. */
@media (width < 760px) and (max-aspect-ratio: 3 / 5) {
  .viewfinder { position: sticky; top: 0; z-index: 5; box-shadow: 0 0 0 0.6rem #0f1012 }
  .bench :global(:is(button, input, select)) { scroll-margin-top: 100vw }
}

.page { max-width: 86rem; margin-inline: auto; padding: 0 1.25rem 2rem; background: none }
.masthead { display: flex; flex-wrap: wrap; align-items: center; gap: 0.4rem 2rem; padding-block: 0.7rem }
h1 { margin: 0; font-size: 1.3rem; letter-spacing: -0.01em }
.toolbar { display: flex; margin-left: auto }
.bench { display: grid; margin: 0; padding: 0; grid-template-columns: repeat(2, minmax(0, 1fr)); align-items: start; gap: 0.75rem }
.results, .controls { display: grid; grid-template-columns: minmax(0, 1fr); gap: 0.75rem }

.viewfinder {
  container-type: inline-size;
  overflow: hidden;
  border: 1px solid var(--line);
  border-radius: 12px;
  background: #000;
}

.brief { display: flex; flex-wrap: wrap; grid-column: 1 / -1; justify-content: space-between; gap: 0.3rem 1.5rem }
.brief p { margin: 0 }
.brief ul { display: flex; flex-wrap: wrap; gap: 0.2rem 0.9rem; margin: 0; padding: 0 }
.brief li { display: flex; align-items: center; gap: 0.3rem; margin: 0; color: var(--muted-foreground) }
.brief b { font-size: 0.85rem; font-weight: 500 }
.brief .met { color: var(--sharp) }
.brief :global(svg) { width: 1rem; height: 1rem }

.motion {
  margin: 0;
  padding: 0.55rem 1rem;
  background: var(--panel);
  color: var(--muted-foreground);
  font-size: 0.87rem;
}

.motion strong { color: var(--foreground) }
.motion .frozen { color: var(--sharp) }

.fields {
  display: grid;
  grid-template-columns: repeat(auto-fit, minmax(max(12rem, 40%), 1fr));
  align-items: center;
  gap: 0.5rem 1.5rem;
}

.slider { display: grid; grid-template-columns: 1fr auto; gap: 0.15rem; font-size: 0.9rem }
.slider :global(input) { grid-column: 1 / -1; width: 100%; margin: 0 }
select { width: 100% }

/* The report always has room for its longest text, so that a dial below can't shift in mid-drag. */
@media (width < 760px) {
  .motion { box-sizing: content-box; min-height: 2lh }
}

@container (width < 540px) {
  .motion { box-sizing: content-box; min-height: 2lh; padding-block: 0.35rem; font-size: 0.8rem }
}

@container (width < 440px) {
  .motion { min-height: 3lh }
}

.panel > header p { flex: 1 }
header .link { font-size: 0.8rem }

.dial {
  container-type: inline-size;
  padding-block: 0.45rem 0.2rem;
  border-top: 1px solid var(--line);
}
.heading {
  display: flex;
  align-items: center;
  gap: 0.55rem;
  min-height: 1.8rem;
  white-space: nowrap;
}
h3 { min-width: 4rem; margin: 0; font-size: 0.9rem; font-weight: 500 }
.reading { font-size: 1.4rem; line-height: 1 }
.gain { color: var(--tone); font-weight: 600 }
.unrounded { color: var(--muted-foreground); font-size: 0.75rem }
.role {
  margin-left: auto;
  overflow: hidden;
  color: var(--muted-foreground);
  text-overflow: ellipsis;
}

/* The timer's line is kept when it's empty, so that the controls below it can't shift. */
.timer { min-height: 1lh; margin: 0; font-size: 0.9rem; font-weight: 600; line-height: 1.25 }

.outside {
  display: grid;
  grid-template-columns: repeat(auto-fit, minmax(14rem, 1fr));
  column-gap: 1.5rem;
  margin-bottom: -0.4rem;
}

.outside .reading { font-size: 1rem }

@media (width < 1100px) {
  .panel > header p { order: 1; flex-basis: 100% }
}

@container (width < 460px) {
  .unrounded { display: none }
  .heading { gap: 0.4rem }
  .reading { font-size: 1.2rem }
}

.depth { color: var(--sharp); font-size: 0.9rem }

.field {
  position: relative;
  height: 104px;
  margin: 0 12px 26px 40px;
  border-bottom: 2px solid #6b707a;
}

.field > * { position: absolute; bottom: 0 }
.tripod { right: 100%; width: 40px }

.now {
  top: 0;
  border-inline: 1.5px solid var(--sharp);
  background: linear-gradient(#5fd6a214, #5fd6a259);
}

.before { top: 0; border: 1px dashed #a4a9b3; border-bottom: 0 }

.thing { display: grid; justify-items: center; translate: -50%; font-size: 0.72rem }
.thing > span { padding-inline: 0.25rem; border-radius: 4px; background: #1a1b1ed9 }
.thing.soft { color: var(--muted-foreground) }
.thing.soft .figure { filter: blur(1.3px) }
.figure { display: grid }
.figure :global(svg) { width: 34px; height: 34px; stroke-linecap: round; stroke-linejoin: round }
.figure .subject { width: 80px; height: 76px }

.milestone {
  top: 100%;
  padding-top: 8px;
  translate: -50%;
  background: linear-gradient(#6b707a 0 0) top / 1px 7px no-repeat;
  color: var(--muted-foreground);
  font-size: 0.72rem;
  white-space: nowrap;
}

.key {
  display: flex;
  flex-wrap: wrap;
  justify-content: space-between;
  gap: 0 1rem;
  margin: 0;
  color: var(--muted-foreground);
  font-size: 0.8rem;
}

@media (prefers-reduced-motion: no-preference) {
  .now, .before { transition: left 0.2s ease-out, right 0.2s ease-out }
}

@media (width < 480px) {
  .figure :global(svg) { width: 24px; height: 24px }
  .figure .subject { width: 58px; height: 55px }
}

@media (forced-colors: active) {
  .milestone {
    forced-color-adjust: none;
    background-image: linear-gradient(CanvasText 0 0);
    color: CanvasText;
  }
}

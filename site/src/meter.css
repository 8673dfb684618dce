.meter {
  display: grid;
  grid-template-columns: 1fr auto 1fr;
  align-items: center;
  gap: 0.75rem;
  padding: 0.55rem 1rem;
  background: #000;
  color: var(--sharp);
  white-space: nowrap;
}

.meter.off { color: var(--miss) }
.summary { color: #fff }
.verdict { text-align: right }
.bars { display: flex; align-items: center; gap: 4px }
.bars i { width: 3px; height: 7px; border-radius: 1px; background: #44474e }
.bars .whole { height: 14px }
.bars .lit { background: currentColor }

@container (width < 540px) {
  .meter { grid-template-columns: 1fr auto; font-size: 0.9rem }
  .bars { display: none }
}

@container (width < 335px) {
  .meter { padding-inline: 0.5rem; font-size: 0.8rem }
}

@media (forced-colors: active) {
  .bars i { forced-color-adjust: none; background: color-mix(in srgb, CanvasText 50%, Canvas) }
  .bars .lit { background: CanvasText; box-shadow: 0 0 0 1px CanvasText }
}

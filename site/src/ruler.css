.ruler {
  container-type: inline-size;
  display: flex;
  align-items: start;
  gap: 12px;
  margin-inline: -6px;
}

.track { position: relative; flex: 1; height: 42px }
.track > *, .tick span, .reach :global(input) { position: absolute }

.tick { top: 16px; width: 1px; height: 6px; background: #5c6068 }
.tick.whole { top: 10px; height: 12px; background: #a4a9b3 }
.tick.out { opacity: 0.5 }

.tick span {
  top: 17px;
  translate: -50%;
  color: var(--muted-foreground);
  font-size: 0.68rem;
  line-height: 1;
  white-space: nowrap;
}

.beyond {
  top: 8px;
  height: 14px;
  background: repeating-linear-gradient(135deg, #ffffff24 0 2px, #1a1b1ecc 2px 6px);
}

.moved { top: 8px; height: 14px; background: var(--tone, transparent); opacity: 0.45 }

.origin {
  top: 1px;
  translate: -50%;
  border: 4px solid transparent;
  border-top: 6px solid #a4a9b3;
}

.needle {
  top: 2px;
  width: 8px;
  height: 23px;
  translate: -50%;
  border-radius: 4px;
  background: #fff;
  box-shadow: 0 0 0 2px var(--panel);
  pointer-events: none;
}

.locked .needle { background: #80858f }
.reach { top: 0; bottom: 0 }
.reach:has(:global(:focus-visible)) + .needle { outline: 2px solid var(--more); outline-offset: 3px }

/* The slider overhangs by half a thumb, so that the thumb's middle is always on the needle. A
   thumb's width is thumb_pixels in range_input.stet. */
.reach :global(input) {
  left: -8px;
  width: calc(100% + 16px);
  max-width: none;
  height: 100%;
  margin: 0;
  opacity: 0;
  cursor: ew-resize;
}

.reach :global(input:disabled) { cursor: not-allowed }

@media (prefers-reduced-motion: no-preference) {
  .needle, .moved { transition: left 0.2s ease-out, width 0.2s ease-out }
  .track:has(.reach:active) > * { transition: none }
}

@container (width < 520px) {
  .minor { display: none }
}

/* High contrast would wipe out the backgrounds, and square off the start's marker. */
@media (forced-colors: active) {
  .tick, .beyond, .moved, .origin, .needle { forced-color-adjust: none }
  .tick, .tick.whole, .needle { background: CanvasText }
  .tick span { color: CanvasText }
  .beyond { background: repeating-linear-gradient(135deg, CanvasText 0 1px, transparent 1px 6px) }
  .moved { background: Highlight }
  .origin { border-top-color: CanvasText }
  .needle { box-shadow: 0 0 0 2px Canvas }
  .locked .needle { background: GrayText }
  .reach:has(:global(:focus-visible)) + .needle { outline-color: Highlight }
}

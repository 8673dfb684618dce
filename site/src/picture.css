.frame { position: relative; overflow: hidden; cursor: crosshair; user-select: none }

/* A layer of its own saves the picture's filters from being run again as the loupe moves. */
.picture { display: block; width: 100%; will-change: transform }
.loupe, .hint { position: absolute; pointer-events: none }

.loupe {
  width: 32%;
  translate: -50% -50%;
  border-radius: 50%;
  background: #000;
  box-shadow: 0 0 0 2px #fff, 0 6px 24px #000a;
}

.hint {
  top: 0.5rem;
  right: 0.5rem;
  display: flex;
  align-items: center;
  gap: 0.3rem;
  padding: 0.15rem 0.55rem;
  border-radius: 1rem;
  background: #000a;
  font-size: 0.72rem;
}

.hint :global(svg) { width: 0.9rem; height: 0.9rem }

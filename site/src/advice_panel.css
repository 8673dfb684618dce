.advice { border-color: #7a3f34; background: #281916 }
.advice strong { color: var(--miss) }
.advice p { margin: 0; font-size: 0.9rem }
.advice .row { --gap: 0.4rem }
.advice .row:has(button) { margin-top: 0.5rem }

/* A stack's name and its dials can take more than a line. */
.advice button {
  max-width: 100%;
  height: auto;
  padding-block: 0.2rem;
  text-align: start;
  white-space: normal;
}

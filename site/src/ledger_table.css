.ledger { container-type: inline-size; padding-block: 0.5rem 0.7rem }
.ledger :global(div:has(> table)) { border: 0; border-radius: 0; background: none }
.ledger :global(:is(tr, th, td)) { height: auto; background: none }
.ledger :global(:is(th, td)) { padding: 0.24rem 0.4rem; font-size: 0.87rem }
.ledger :global(:is(th, td):first-child) { padding-left: 0 }
.ledger :global(:is(th, td):last-child) { width: 10%; padding-right: 0 }
.ledger :global(th:first-child) {
  width: 17%;
  font-size: 0.75rem;
  font-weight: 600;
  letter-spacing: 0.09em;
  text-transform: uppercase;
}
.ledger :global(th:nth-child(3)) { width: 36%; text-align: center }
.ledger :global(th:nth-child(4)) { width: 13% }
.ledger :global(tbody tr:last-child td) { color: var(--sharp); font-weight: 600 }
.ledger.off :global(tbody tr:last-child td) { color: var(--miss) }

p { margin: 0.3rem 0 0; color: var(--muted-foreground); font-size: 0.8rem }
.effect { color: var(--muted-foreground); font-weight: 400 }
.count { color: var(--tone, var(--muted-foreground)) }

.bar { display: flex; width: 50%; height: 0.8rem; margin-left: 50%; box-shadow: -1px 0 #6b707a }
.bar.less { flex-direction: row-reverse; margin-left: -1px; box-shadow: 1px 0 #6b707a }

/* The gaps shrink with the blocks, since a miss can be 90 stops. */
.bar i { background: var(--tone); clip-path: inset(0 min(1px, 20%)) }

@container (width < 440px) {
  .ledger :global(:is(th, td)) { padding-inline: 0.25rem; font-size: 0.8rem }
  .ledger :global(:is(th, td):nth-child(3)), p { display: none }
}

@container (width < 305px) {
  .ledger :global(:is(th, td):nth-child(4)) { display: none }
}

@media (forced-colors: active) {
  .bar { forced-color-adjust: none; box-shadow: -1px 0 CanvasText }
  .bar.less { box-shadow: 1px 0 CanvasText }
  .bar i { background: CanvasText }
}

.ledger-room {
  position: relative;
  color: var(--muted-foreground);
  font-size: 0.8rem;
  font-variant-numeric: tabular-nums;
  text-align: center;
}

/* An unseen copy of the longest line sets the height, so nothing moves as the real one wraps. */
.ledger-room::before {
  content: attr(data-longest);
  font-weight: 500;
  visibility: hidden;
}

.ledger {
  position: absolute;
  inset: 0 0 auto;
  margin: 0;
}

.ledger span {
  white-space: nowrap;
}

.ledger b {
  color: var(--foreground);
  font-weight: 500;
}

.timeline {
  display: flex;
  align-items: center;
  gap: 1rem;
}

.timeline button {
  flex: none;
  width: 9.5rem;
}

.timeline input {
  flex: 1;
  min-width: 0;
}

.year {
  flex: none;
  width: 4em;
  margin: 0;
  font: 1.4rem var(--font-heading);
  font-variant-numeric: lining-nums tabular-nums;
  white-space: nowrap;
}

.ledger {
  margin: 0;
  color: var(--muted-foreground);
  font-size: 0.8rem;
  font-variant-numeric: tabular-nums;
  text-align: center;
}

.ledger b {
  color: var(--foreground);
  font-weight: 500;
}

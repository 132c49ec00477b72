.timeline {
  display: flex;
  align-items: center;
  gap: 1rem;
}

.timeline > button {
  flex: none;
  width: 9.5rem;
}

.track {
  position: relative;
  display: grid;
  flex: 1;
}

.track input {
  width: 100%;
  min-width: 0;
}

.year {
  flex: none;
  width: 4em;
  margin: 0;
  font: 1.4rem var(--font-heading);
  font-variant-numeric: lining-nums tabular-nums;
  white-space: nowrap;
}

@media (max-width: 34rem) {
  .timeline {
    flex-wrap: wrap;
    justify-content: space-between;
    padding-inline: 0.5rem;
  }

  .track {
    flex-basis: 100%;
    order: -1;
  }
}

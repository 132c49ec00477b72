.gauge {
  --tone: #ffb547;
  display: grid;
  grid-template-columns: 1.4rem 1fr 3.6rem 9.6rem;
  align-items: center;
  gap: 0.6rem;
  font-variant-numeric: tabular-nums;
  text-align: end;
  white-space: nowrap;
}

.gauge.full {
  --tone: #8ff0c0;
}

.gauge b {
  border-radius: 50%;
  background: var(--tone);
  color: #14232a;
  font-size: 0.8rem;
  line-height: 1.4rem;
  text-align: center;
}

.bar {
  overflow: hidden;
  border-radius: 1rem;
  background: #ffffff1a;
}

.bar span {
  display: block;
  height: 0.4rem;
  background: var(--tone);
}

.verdict {
  color: #ffb547;
}

.verdict.won,
.tick {
  color: #8ff0c0;
}

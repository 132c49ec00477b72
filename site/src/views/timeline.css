.timeline {
  display: flex;
  align-items: center;
  gap: 1rem;
}

.timeline > button {
  flex: none;
  width: 9.5rem;
}

.track {
  position: relative;
  display: grid;
  flex: 1;
}

.track input {
  width: 100%;
  min-width: 0;
}

/* The inset is half the slider's thumb, so that a dot is under the thumb in its year. */
.turning-points {
  position: absolute;
  inset: calc(50% + 0.5rem) 0.5rem auto;
  container-type: inline-size;
}

.turning-points button {
  position: absolute;
  width: 0.9rem;
  height: 0.9rem;
  min-height: 0;
  padding: 0;
  background: radial-gradient(circle, #ecc88c 3px, transparent 4px);
  translate: -50%;
  pointer-events: none;
}

/* Dots may overlap, so a pointer meets only the part of each that's nearest to its own middle. */
.turning-points span {
  position: absolute;
  inset: 0;
  clip-path: inset(0 calc(50% - var(--right-reach)) 0 calc(50% - var(--left-reach)));
  pointer-events: auto;
}

.marks {
  position: absolute;
  inset: auto 0.5rem calc(50% + 0.55rem);
}

/* A mark is 1em each way, which is also the height of a row of them. */
.marks button {
  position: absolute;
  width: 1em;
  height: 1em;
  min-height: 0;
  padding: 0;
  font-size: 0.9rem;
  translate: -50%;
}

.marks button::before {
  content: "";
  position: absolute;
  inset: 0.15em 0.1em 0.1em;
  background: #ffb547;
  clip-path: polygon(0 0, 100% 0, 50% 100%);
}

.year {
  flex: none;
  width: 4em;
  margin: 0;
  font: 1.4rem var(--font-heading);
  font-variant-numeric: lining-nums tabular-nums;
  white-space: nowrap;
}

@media (max-width: 34rem) {
  .timeline {
    flex-wrap: wrap;
    justify-content: space-between;
    padding-inline: 0.5rem;
  }

  .track {
    flex-basis: 100%;
    order: -1;
  }
}

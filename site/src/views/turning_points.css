/* The inset is half the slider's thumb, so that a dot is under the thumb in its year. */
.turning-points {
  position: absolute;
  inset: calc(50% + 0.5rem) 0.5rem auto;
  container-type: inline-size;
}

.turning-points button {
  position: absolute;
  width: 0.9rem;
  height: 0.9rem;
  min-height: 0;
  padding: 0;
  background: radial-gradient(circle, #ecc88c 3px, transparent 4px);
  translate: -50%;
  pointer-events: none;
}

/* A pointer meets only the part of a dot where that's the nearest, as rules/track.stet works out. */
.turning-points span {
  position: absolute;
  inset: 0;
  clip-path: inset(0 calc(50% - var(--right-reach)) 0 calc(50% - var(--left-reach)));
  pointer-events: auto;
}

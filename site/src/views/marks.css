.marks {
  position: absolute;
  inset: auto 0.5rem calc(50% + 0.55rem);
}

/* A mark is 1em each way, which is also the height of a row of them. */
.marks button {
  position: absolute;
  width: 1em;
  height: 1em;
  min-height: 0;
  padding: 0;
  font-size: 0.9rem;
  translate: -50%;
}

.marks button::before {
  content: "";
  position: absolute;
  inset: 0.15em 0.1em 0.1em;
  background: #ffb547;
  clip-path: polygon(0 0, 100% 0, 50% 100%);
}

.caption {
  position: absolute;
  inset: 0 1rem auto;
  margin: 0;
  color: #f1e3c6;
  font: italic clamp(0.85rem, 1.4vw, 1.2rem) var(--font-heading);
  text-align: center;
  pointer-events: none;
}

.tools {
  display: flex;
  flex-wrap: wrap;
  align-items: center;
  justify-content: space-between;
  gap: 0.4rem 0;
}

.segmented button {
  padding-inline: 0.55rem;
}

.segmented [aria-pressed="true"] {
  background: #e9f1ef;
  color: #14232a;
}

.segmented small {
  color: inherit;
}

/* On a phone, the tools come straight after the slope that they work on. */
@media (max-width: 56rem) {
  section {
    order: -1;
  }
}

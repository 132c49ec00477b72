.tools {
  display: flex;
  flex-wrap: wrap;
  align-items: center;
  justify-content: space-between;
  gap: 0.4rem 0;
}

.segmented button {
  padding-inline: 0.55rem;
}

.segmented [aria-pressed="true"] {
  background: #e9f1ef;
  color: #14232a;
}

.segmented small {
  color: inherit;
}

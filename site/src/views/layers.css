canvas {
  width: 100%;
  aspect-ratio: 400 / 190;
  border-radius: 0.5rem;
  background: #1b2d35;
  contain: size;
}

.legend {
  display: flex;
  flex-wrap: wrap;
  gap: 0 0.45rem;
  color: var(--muted-foreground);
  font-size: 0.7rem;
}

.pieces {
  display: flex;
  gap: inherit;
}

.legend span[class]::before {
  content: "";
  display: inline-block;
  width: 0.6rem;
  height: 0.6rem;
  margin-inline-end: 0.25rem;
  border-radius: 2px;
  background: var(--swatch);
}

.first { --swatch: #d68e54 }
.second { --swatch: #ecc88c }
.third { --swatch: #fcf7ea }

ol:empty {
  display: none;
}

li {
  display: grid;
  grid-template-columns: 1.15rem 1fr;
  align-items: start;
  gap: 0.5rem;
  font-size: 0.8rem;
}

li b {
  border-radius: 50%;
  background: white;
  color: #14232a;
  font-size: 0.7rem;
  line-height: 1.15rem;
  text-align: center;
}

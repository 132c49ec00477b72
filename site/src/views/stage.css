.stage {
  position: relative;
}

#slope {
  position: absolute;
  inset: 0;
  width: 100%;
  height: 100%;
  cursor: crosshair;
  touch-action: none;
  border-radius: 0.5rem;
}

.theater {
  position: relative;
  aspect-ratio: var(--stage-ratio);
  overflow: hidden;
  border-radius: 10px;
  background: #1b1420;
  box-shadow: 0 0 0 1px var(--gilt-faint);
}

canvas {
  position: absolute;
  inset: 0;
  width: 100%;
  height: 100%;
}

.playing canvas {
  cursor: crosshair;
  touch-action: none;
}

.arranged canvas {
  cursor: grab;
  outline-offset: -2px;
  touch-action: none;
}

/* Above the arranging panel, it shrinks to leave that room, so long as it can still be used. */
@media (max-width: 900px) and (orientation: portrait) {
  .arranged {
    justify-self: center;
    width: min(100%, max(260px, (100dvh - 430px) * var(--stage-ratio)));
  }
}

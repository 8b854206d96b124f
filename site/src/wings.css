h2 {
  margin: 0;
  font-size: 1.5rem;
  text-align: center;
  font-variant-numeric: lining-nums tabular-nums;
}

.twirl {
  touch-action: none;
  user-select: none;
  -webkit-user-select: none;
}

.twirl[aria-pressed="true"] {
  background: var(--ivory);
  color: var(--plum);
  box-shadow: 0 0 18px #e3c27d90;
}

.advice {
  display: grid;
  place-items: center;
  min-height: 1.4em;
  margin: 0;
  font: italic 0.98rem/1.2 var(--font-heading);
  text-align: center;
}

@media (max-height: 520px), (max-width: 600px) {
  h2 { font-size: 1.15rem; }
}

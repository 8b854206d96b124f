.lead {
  margin: 0;
  font: 1.1rem/1.4 var(--font-heading);
}

.venues {
  display: grid;
  flex: 1;
  align-content: center;
  gap: 4px;
}

.venues button {
  display: flex;
  align-items: baseline;
  justify-content: space-between;
  gap: 8px;
  padding: 10px 12px;
  border: 1px solid transparent;
  border-radius: 8px;
}

.venues button:hover { background: #ffffff0c; }

.venues button[aria-pressed="true"] {
  border-color: var(--gilt);
  background: #e3c27d14;
}

.title { font: 1.1rem var(--font-heading); }

small, dd { color: var(--faded); }
.best { color: var(--gilt); }

.keys {
  display: grid;
  grid-template-columns: auto 1fr;
  gap: 4px 12px;
  margin: 0;
  font-size: 0.82rem;
}

dt { color: var(--gilt); }
dd { margin: 0; }

@media (max-height: 700px) and (min-width: 901px) {
  .venues button { padding-block: 6px; }
}

/* On a small screen the list may run off the bottom, so the button goes above it. */
@media (max-height: 620px), (max-width: 900px) and (orientation: portrait) {
  .lead { font-size: 1rem; }
  .venues { order: 1; }
}

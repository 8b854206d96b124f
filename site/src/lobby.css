.lead {
  margin: 0;
  font: 1.1rem/1.4 var(--font-heading);
}

.venues {
  display: grid;
  flex: 1 1 0;
  grid-auto-rows: max-content;
  align-content: safe center;
  gap: 4px;
  position: relative;
  min-height: 199px;
  margin: -4px;
  padding: 4px;
  overflow-y: auto;
}

.alert { margin: 0; overflow-wrap: anywhere; }
.chosen { display: grid; gap: 6px; }
.actions { display: flex; gap: 6px; }
.actions > :global(button) { flex: 1; padding-inline: 6px; white-space: nowrap; }

h2 {
  margin: 0;
  color: var(--gilt);
  font-size: 1.25rem;
  overflow-wrap: anywhere;
}

.venues button {
  display: flex;
  align-items: baseline;
  justify-content: space-between;
  gap: 8px;
  padding: 10px 12px;
  border: 1px solid transparent;
  border-radius: 8px;
}

/* Part of a sixth row shows that the list scrolls. */
.venues:has(> :nth-child(6)) { min-height: 218px; }
.venues:has(> :nth-child(6)) button { padding-block: 6px; }
.venues button:hover { background: #ffffff0c; }

.venues button[aria-pressed="true"] {
  border-color: var(--gilt);
  background: #e3c27d14;
}

.title { font: 1.1rem var(--font-heading); overflow-wrap: anywhere; white-space: normal; }
.venues small { white-space: nowrap; }

small, dd { color: var(--faded); }
.best { color: var(--gilt); }

.keys {
  display: grid;
  grid-template-columns: auto 1fr;
  gap: 4px 12px;
  margin: 0;
  font-size: 0.82rem;
}

dt { color: var(--gilt); }
dd { margin: 0; }

@media (max-height: 700px) and (min-width: 901px) {
  .venues button { padding-block: 6px; }
}

/* On a small screen the list may run off the bottom, so the button goes above it. */
@media (max-height: 620px), (max-width: 900px) and (orientation: portrait) {
  .lead { font-size: 1rem; }
  .venues { flex-basis: auto; order: 1; }
}

@media (max-height: 620px) {
  .chosen + .lead { display: none; }
}

.arranging {
  --spacing: 3px;
  grid-area: 1 / 2 / span 2;
  gap: 6px;
  padding: 12px;
}

/* They take the room that's left, and scroll, so that the stage stays in view. They always keep
   enough for two rows of a touch screen's fields above "More below", even if the page then scrolls. */
.settings {
  display: flex;
  flex: 1;
  flex-direction: column;
  gap: 8px;
  contain: size;
  min-height: 8.5rem;
  margin: -4px;
  padding: 4px;
  overflow-y: auto;
  outline: none;
  scroll-padding-bottom: 30px;
}

/* It takes no room, and lies over the bottom edge of the settings. */
.more { position: sticky; bottom: -4px; margin-block: -8px; }

.more button {
  position: absolute;
  inset: auto -4px 0;
  min-height: 0;
  height: 26px;
  padding: 4px 0 0;
  border: 0;
  border-bottom: 1px solid var(--gilt-faint);
  border-radius: 0;
  background: linear-gradient(transparent, var(--plum) 35%) border-box;
  box-shadow: none;
  color: var(--gilt);
  font-size: 0.82rem;
  text-align: center;
}

.line, .field, .actions {
  display: flex;
  flex-direction: row;
  align-items: center;
  gap: 6px;
  margin: 0;
}

.field, form { flex: 1; min-width: min-content; }
.settings > .field { flex: none; }
.short { max-width: 6.5rem; }
.field input { flex: 1; width: 100%; min-width: 0; padding-inline: 6px; }

/* It's never narrower than its widest option, with the arrow after that. */
.field select { flex: 1 0 auto; width: auto; padding-inline: 6px 24px; }

/* There's always room inside it for a sign, two digits, a point and the caret. */
input[type="number"] { min-width: calc(3.5ch + 10px); padding-inline: 4px; appearance: textfield; }
input::-webkit-inner-spin-button { display: none; }
.line button { align-self: center; margin: 0; }
.actions { flex-wrap: wrap; }
.actions > :global(button) { flex: 1; padding-inline: 4px; white-space: nowrap; }
.actions .primary { flex-basis: 100%; }

.things { display: flex; flex-wrap: wrap; gap: 4px; }

.things button {
  padding: 4px 8px;
  border: 1px solid var(--gilt-faint);
  border-radius: 14px;
  font-size: 0.82rem;
}

.things button[aria-pressed="true"] { border-color: var(--gilt); background: #e3c27d28; }

.things :global(.swatch) {
  display: inline-block;
  width: 8px;
  height: 8px;
  margin-right: 5px;
  border-radius: 50%;
}

.details {
  display: grid;
  gap: 6px;
  padding: 8px;
  border-radius: 8px;
  background: #ffffff0a;
  container-type: inline-size;
}

/* A row that can't hold all its fields whole goes onto a second line. */
.details > .line { flex-wrap: wrap; }

/* In a narrow panel, Move and Remove give up some padding to stay beside the place. */
@container (max-width: 280px) {
  .line:has(> form) button { padding-inline: 6px; }
}

.kept { margin: 0; outline: none; }
.kept span { flex: 1; overflow-wrap: anywhere; }
.best { color: var(--gilt); }

.looks { display: grid; gap: 4px; margin: 0; padding: 0; outline: none; list-style: none; }

.looks li {
  display: grid;
  grid-template-columns: auto 1fr;
  align-items: center;
  gap: 0 8px;
  margin: 0;
  font-size: 0.85rem;
  line-height: 1.25;
}

.looks b { color: var(--gilt); font-weight: 400; }
.looks small { grid-area: 2 / 2; color: var(--faded); overflow-wrap: anywhere; }
.placed { grid-area: 3 / 2; justify-content: space-between; color: var(--gilt); }
.lacking .finding { color: #ff9d9d; }

.suggestions { display: flex; gap: 6px; margin: 0; padding: 0; outline: none; list-style: none; }
.suggestions:empty { margin-bottom: -6px; }

.suggestions li {
  display: flex;
  flex: 1;
  flex-wrap: wrap;
  align-items: center;
  justify-content: center;
  gap: 0 8px;
  margin: 0;
  font-size: 0.85rem;
}

.suggestions b { color: #ff9d9d; font-weight: 400; }
.suggestions button { flex: 1 1 6.5rem; padding: 2px; line-height: 1.1; white-space: normal; }

/* It's under the stage. */
@media (max-width: 900px) and (orientation: portrait) {
  .arranging { grid-area: auto; }
}

/* One row of buttons leaves more room for the settings. */
@media (orientation: portrait), (max-height: 520px) {
  .arranging > .actions { flex-wrap: nowrap; align-items: stretch; }

  .arranging > .actions > :global(button) {
    flex-basis: auto;
    height: auto;
    padding-block: 0;
    line-height: 1.1;
    white-space: normal;
  }
}

@import "stet/look";

@palette { color: #d9b467; gray: warm }

:root {
  --font-heading: "Didot", "Bodoni MT", "Playfair Display", Georgia, "Liberation Serif", serif;
  --gilt: #e3c27d;
  --gilt-faint: #e3c27d38;
  --ivory: #f4ead8;
  --faded: #bcaeb4;
  --plum: #231a29;

  /* The shape of `size` in src/draw/stage.stet. */
  --stage-ratio: 1000 / 660;
}

html {
  background: #130e17;
}

h1, h2, h3 {
  font-family: var(--font-heading);
  font-weight: 400;
}

.house {
  --panel-width: 330px;
  --gap: 16px;

  /* What the header and the margins leave of the window. */
  --floor-height: calc(100dvh - 80px);

  /* The stage is as wide as it can be while its whole height stays in the window. */
  --stage-width: min(
    100vw - var(--panel-width) - 3 * var(--gap),
    (100dvh - 120px) * var(--stage-ratio)
  );

  display: grid;
  grid-template-columns: minmax(0, calc(var(--stage-width) + var(--gap) + var(--panel-width)));
  place-content: safe center;
  gap: 12px;
  min-height: 100dvh;
  padding: 12px var(--gap);
  background: radial-gradient(ellipse at 40% 0, #2c1f33, #130e17 70%);
  color: var(--ivory);
}

.house > header {
  display: flex;
  align-items: center;
  gap: 10px;
  min-height: 44px;
}

h1 {
  flex: 1;
  margin: 0;
  color: var(--gilt);
  font-size: clamp(1.15rem, 3vw, 2.2rem);
  font-style: italic;
}

.tally {
  margin: 0;
  color: var(--gilt);
  font: 1.2rem var(--font-heading);
  white-space: nowrap;
}

.floor {
  display: grid;
  grid-template-columns: minmax(0, 1fr) var(--panel-width);
  grid-template-rows: auto 1fr;
  gap: 10px var(--gap);
}

/* However small the stage is, the arranging panel gets the window's height, or a desktop's worth. */
.floor:has(> .arranging) { min-height: min(var(--floor-height), 40rem); }

.murmur {
  margin: 0;
  color: var(--gilt);
  font: italic 1.15rem/1.25 var(--font-heading);
  text-align: center;
}

.notice {
  min-height: 2.5em;
  margin: 0;
  color: var(--gilt);
  font-size: 0.85rem;
  line-height: 1.25;
  overflow-wrap: anywhere;
}

.panel {
  display: flex;
  flex-direction: column;
  gap: 12px;
  padding: 16px;
  border-radius: 10px;
  background: var(--plum);
  box-shadow: 0 0 0 1px var(--gilt-faint);
}

button:not(.primary, .ghost, .plain) {
  background: #3a2c43;
  color: var(--ivory);
}

button:not(.primary, .ghost, .plain):hover { background: #4a3955; }
button.ghost:not(:hover) { background: none; }

button.primary {
  min-height: 46px;
  background: var(--gilt);
  color: var(--plum);
  font-size: 1rem;
}

.interval[open] {
  display: grid;
  gap: 10px;
  width: 20rem;
  background: var(--plum);
  color: var(--ivory);
  text-align: center;
}

.interval > * { margin: 0; }
.interval h2 { margin-bottom: 8px; font-size: 1.5rem; }

@media (max-width: 900px) and (orientation: portrait) {
  .house {
    --gap: 8px;
    grid-template-columns: minmax(0, 1fr);
    grid-template-rows: auto 1fr;
    gap: 4px;
    padding-top: 4px;
  }

  .floor {
    grid-template-columns: minmax(0, 1fr);
    grid-template-rows: auto 2.3rem 1fr;
    gap: 4px;
  }

  .murmur { grid-row: 2; align-self: center; font-size: 0.9rem; }
  .panel { gap: 8px; padding: 12px; }
}

/* A phone on its side. */
@media (max-height: 520px) and (orientation: landscape) {
  .house {
    --panel-width: 290px;
    --gap: 8px;
    --floor-height: calc(100dvh - 48px);
    --stage-width: min(
      100vw - var(--panel-width) - 3 * var(--gap),
      (100dvh - 84px) * var(--stage-ratio)
    );
    gap: 0;
    padding-block: 0 4px;
  }

  .floor { row-gap: 4px; }
  .murmur { font-size: 0.85rem; }
  .panel { grid-area: 1 / 2 / span 2; gap: 6px; padding: 8px 12px; }

  /* The arranging panel reaches up beside the header. */
  .house:has(.arranging) > header { margin-right: calc(var(--panel-width) + var(--gap)); }
  .floor > .arranging { margin-top: -40px; padding-block: 8px; }
}

.heads, .rung {
  display: flex;
  justify-content: center;
}

.head, .bar { flex: 0 1 130px; min-width: 0; }

.heads { min-height: 134px; }

.head {
  display: grid;
  justify-items: center;
  line-height: 1.25;
}

canvas {
  width: 68px;
  height: 68px;
  margin-bottom: 6px;
  border-radius: 6px;
  background: #f6eedd;
}

.pleased canvas { box-shadow: 0 0 0 2px var(--gilt), 0 0 18px var(--gilt); }

b { font: 1.05rem/1.2 var(--font-heading); overflow-wrap: anywhere; text-align: center; }

small { color: var(--faded); font-size: 0.75rem; white-space: nowrap; }

small :global(.swatch) {
  display: inline-block;
  width: 8px;
  height: 8px;
  margin-right: 4px;
  border-radius: 50%;
}

.head :global(.stars) { color: var(--faded); font-size: 0.85rem; }
.pleased :global(.stars) { color: var(--gilt); }

.speeds {
  display: flex;
  flex: 1;
  flex-direction: column;
  gap: 3px;
  margin-block: -4px;
  line-height: 1;
}

.ladder {
  position: relative;
  display: flex;
  flex: 1;
  flex-direction: column-reverse;
  min-height: 105px;
  border-radius: 6px;
  background: #130e17;
}

.rung { flex: 1; }
.bright { background: #fff3d6b8; }

.bar {
  display: flex;
  justify-content: center;
  padding-top: 1px;
  opacity: 0.6;
}

.wide { opacity: 1; }
.bar :global(.swatch) { border-radius: 2px; transition: width 0.12s; }

.needle {
  position: absolute;
  inset-inline: -7px;
  height: 4px;
  margin-bottom: -2px;
  border-radius: 2px;
  background: #fff;
  box-shadow: 0 0 0 1.5px #130e17;
}

@media (max-height: 700px), (max-width: 600px) {
  .heads { min-height: 108px; }
  canvas { width: 48px; height: 48px; margin-bottom: 3px; }
}

/* Where there's no room for them, the medallions on the stage show the same views. */
@media (max-height: 520px), (max-height: 740px) and (orientation: portrait) {
  .heads { min-height: 54px; }
  .ladder { min-height: 63px; }
  canvas { display: none; }
}

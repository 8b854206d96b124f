header {
  display: flex;
  flex-wrap: wrap;
  align-items: center;
  justify-content: space-between;
  gap: 12px;
  padding: 14px 0 20px;
  border-top: 1px solid var(--gilt-faint);
}

header button { min-height: 46px; }
.opening { pointer-events: none; }

h2 {
  margin: 0;
  font-size: clamp(1.6rem, 4vw, 2.6rem);
  outline: none;
}

.summary, .scale {
  margin: 4px 0 0;
  color: var(--faded);
  font-size: 1rem;
  overflow-wrap: anywhere;
}

.scale { font-size: 0.85rem; }

.wall, .pages {
  display: flex;
  flex-wrap: wrap;
  justify-content: center;
}

.wall { gap: 28px 44px; padding-bottom: 32px; }
.look { display: grid; grid-template-rows: auto 1fr; }
.pages { gap: 14px; }

h3 {
  margin: 0 0 14px;
  padding-bottom: 6px;
  border-bottom: 1px solid var(--gilt-faint);
  color: var(--faded);
  font-size: 1.05rem;
}

h3 strong {
  float: right;
  color: var(--gilt);
  font-style: italic;
}

figure {
  width: min(250px, 50vw - 18px);
  margin: 0;
  background: #f6eedd;
  color: #2a2230;
  box-shadow: 0 8px 24px #000a;
  animation: pin-up 0.6s ease-out backwards;
}

.look:nth-child(2) figure { animation-delay: 0.2s; }
.look:nth-child(n + 3) figure { animation-delay: 0.4s; }

@keyframes pin-up {
  from { opacity: 0; translate: 0 24px; }
}

@media (prefers-reduced-motion) {
  figure { animation: none; }
}

figure canvas {
  display: block;
  width: 100%;
  aspect-ratio: 240 / 270;
}

figcaption {
  display: grid;
  gap: 6px;
  margin: 0;
  padding: 4px 12px 14px;
  color: inherit;
}

h4 {
  margin: 0;
  font: 1.08rem/1.2 var(--font-heading);
}

.shares { display: flex; height: 6px; }

.score {
  display: flex;
  flex-wrap: wrap;
  align-items: baseline;
  justify-content: space-between;
  margin: 0;
  font-size: 0.82rem;
}

.loves, .view { flex-basis: 100%; }
.approval { font-weight: 600; }
.score :global(.stars) { color: #8a5f10; font-size: 1.05rem; }

q { font: italic 0.95rem/1.3 var(--font-heading); }

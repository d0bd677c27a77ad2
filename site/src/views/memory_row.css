.memory { --box-height: 3.75rem; position: relative; font: 0.85rem/1.2 var(--font-mono); }
.slots { display: grid; grid-auto-flow: column; grid-auto-columns: minmax(0, 1fr); }

.legend, .indices { display: grid; place-content: center; text-align: center; }

.legend {
  position: absolute;
  right: 100%;
  width: 1.1rem;
  height: var(--box-height);
  font-weight: 700;
}

.slot {
  display: grid;
  grid-template-columns: minmax(0, 1fr);
  gap: 0.2rem;
  min-width: 0;
  padding: 0 1.5px;
  background: none;
  font: inherit;
  color: var(--foreground);
  opacity: 1;
  cursor: pointer;
}

.slot:disabled { cursor: default; }

.box {
  height: var(--box-height);
  overflow: hidden;
  border: 1px solid var(--input);
  border-radius: 6px;
  background: var(--muted);
  transition: background 0.12s, translate 0.12s;
}

.box:has(.indices) { border-color: transparent; }
.slot:enabled:hover .box { translate: 0 -2px; border-color: var(--primary-text); }
.slot:not(.is-unmarked) .box { border: 3px solid var(--mark); background: var(--mark); }

.indices {
  height: 100%;
  background: var(--tint);
  animation: drop 0.25s calc(var(--step) * var(--pace)) ease-out backwards;
}

.padding {
  display: grid;
  place-content: center;
  width: 100%;
  height: 100%;
  background: repeating-linear-gradient(135deg, var(--border) 0 2px, var(--card) 2px 7px);
  writing-mode: vertical-rl;
}

.position { padding-block: 0.1rem; border-radius: 1rem; text-align: center; }
.slot:not(.is-unmarked) .position { background: var(--mark); color: var(--card); font-weight: 700; }
.is-wrong .position { text-decoration: line-through; }

@keyframes drop { from { translate: 0 -100%; } }

/* A finger needs more room than one line can give, so the row wraps like text. */
@media (width < 56rem) {
  .memory { --box-height: 3.4rem; }

  .slots {
    grid-auto-flow: row;
    grid-template-columns: repeat(auto-fill, minmax(2.4rem, 1fr));
    row-gap: 0.5rem;
  }
}

.array { display: block; width: 100%; max-height: 19rem; margin-inline: auto; user-select: none; }

text {
  font: 17px var(--font-mono);
  fill: var(--muted-foreground);
  text-anchor: middle;
  dominant-baseline: central;
}

.axis { font-size: 19px; font-weight: 700; fill: var(--foreground); }
.backing { fill: var(--muted); stroke: var(--border); }
.cell { fill: var(--tint); stroke: var(--mark, transparent); stroke-width: 3; }
.cell.halo.is-unmarked { stroke: var(--muted-foreground); stroke-width: 1; stroke-dasharray: 4 3; }
.halo-name { font-size: 14px; }

.bead, .thread { pointer-events: none; }
.bead { animation: appear 0.3s backwards; }
.bead circle { fill: var(--mark, var(--card)); }
.bead text { font-size: 15px; font-weight: 700; fill: var(--card); }
.bead.is-unmarked text { font-weight: 400; fill: var(--foreground); }

.thread {
  stroke: var(--foreground);
  stroke-width: 3;
  stroke-dasharray: 1;
  opacity: 0.7;
  animation: draw 0.12s calc(var(--step) * var(--pace)) linear backwards;
}

.thread.jump { stroke-width: 1.25; opacity: 0.3; }

@keyframes draw { from { stroke-dashoffset: 1; } }

.loom {
  display: grid;
  grid-template-columns: 5.5rem minmax(0, 1fr);
  gap: 0.5rem;
  margin: 0;
  padding: 2.3rem 1.5rem 0.6rem 1rem;
  overflow: hidden;
  border: 1px solid var(--border);
  border-radius: var(--radius);
  background: var(--card);
}

.labels { display: flex; flex-direction: column; justify-content: space-between }
.labels p { display: grid; align-content: center; height: 46px; margin: 0; line-height: 1.2 }
.labels strong { overflow: hidden; color: var(--side-ink, inherit); font: 600 1.05rem var(--font-heading); text-overflow: ellipsis; white-space: nowrap }
.labels small { color: var(--muted-foreground); font-size: 0.75rem; white-space: nowrap }

.cloth { position: relative; height: 240px }
.cloth > svg { position: absolute; inset: 0; width: 100%; height: 100% }

/* A label's "+1d" goes on a second line, so that none is much wider than a time. Where there isn't
   room even for that, every other one is left out. */
.hour-room { position: absolute; top: 0; container-type: inline-size; font-size: 0.7rem }
.hour { position: absolute; top: -1.7rem; width: min-content; translate: -50%; color: var(--muted-foreground); line-height: 1; text-align: center; overflow-wrap: normal }
.hour::after { content: ""; position: absolute; top: 1.4rem; left: 50%; height: 244px; border-left: 1px solid var(--border) }
@container (width < 5.5ch) { .hour-room:nth-child(even) .hour { display: none } }

.overtime {
  position: absolute;
  inset: -4px 0;
  border-left: 2px solid var(--destructive);
  background: repeating-linear-gradient(135deg, color-mix(in srgb, var(--destructive) 22%, transparent) 0 2px, transparent 2px 7px);
}

.lane { position: absolute; inset-inline: 0; height: 46px }
.lane.right { bottom: 0 }
.lane.merged { top: 94px; height: 52px; border-radius: 5px; background: color-mix(in srgb, var(--foreground) 5%, transparent) }

.tile, .pause { position: absolute; top: 0; height: 100%; min-width: 0; min-height: 0 }
.tile {
  display: block;
  padding: 0;
  overflow: hidden;
  container-type: inline-size;
  border: 0;
  border-radius: 5px;
  background: var(--side-tint);
  box-shadow: inset 0 0 0 1px var(--card), inset 0 0 0 2px var(--side);
  color: var(--side-ink);
  font-size: 0.6875rem;
  font-weight: 500;
  line-height: 1.15;
  text-align: center;
  white-space: normal;
}
.tile span { display: -webkit-box; padding-inline: 3px; overflow: hidden; -webkit-box-orient: vertical; -webkit-line-clamp: 3 }
@container (width < 60px) { .tile span { padding-inline: 2px; font-size: 0.59rem; letter-spacing: -0.02em } }
@container (width < 44px) { .tile span { display: block; max-height: 40px; margin: auto; padding: 0; text-overflow: ellipsis; white-space: nowrap; writing-mode: vertical-rl } }
@container (width < 20px) { .tile span { display: none } }
.tile.passed-over { background: var(--card); box-shadow: inset 0 0 0 1px var(--card), inset 0 0 0 2px var(--border); color: var(--muted-foreground); text-decoration: line-through }
.merged .tile { background: var(--side-ink); box-shadow: inset 0 0 0 1px var(--card); color: var(--card) }
.merged .tile.stranded { box-shadow: inset 0 0 0 1px var(--card), inset 0 -5px var(--destructive), inset 0 -6px var(--card) }
.merged .tile.marked { background: color-mix(in srgb, var(--destructive) 14%, var(--card)); box-shadow: inset 0 0 0 1px var(--card), inset 0 0 0 3px var(--destructive); color: var(--foreground); text-decoration: line-through }
.tile.pointed { z-index: 1; outline: 2px solid var(--foreground) }
.tile.called-for { z-index: 1; outline: 2px dashed var(--foreground) }

.pause { display: grid; place-items: center; overflow: hidden; color: var(--muted-foreground) }
.pause :global(svg) { width: min(0.9rem, 80%) }

.ribbon { fill: var(--side); opacity: 0.3 }
.ribbon.pointed { opacity: 0.7 }
.thread { fill: none; stroke: var(--input); stroke-dasharray: 3 4; stroke-width: 1.5; vector-effect: non-scaling-stroke }
.thread.pointed { stroke: var(--foreground); stroke-dasharray: none }

figcaption { display: flex; flex-wrap: wrap; grid-column: 2; gap: 0 1rem; margin: 0; color: var(--muted-foreground); font-size: 0.7rem }
.key::before { content: ""; display: inline-block; width: 0.9rem; margin-right: 0.3rem; vertical-align: middle }
.ribbon-key::before { height: 0.55rem; background: linear-gradient(90deg, #2a9d9266 50%, #e07a3c66 0) }
.thread-key::before { border-top: 2px dotted var(--input) }
.shared-key::before { height: 0.55rem; border-radius: 2px; background: var(--side) }
.stranded-key::before { height: 4px; background: var(--destructive) }

@media (prefers-reduced-motion: no-preference) {
  .tile, .pause, .overtime { transition: left 0.35s, width 0.35s }
  .ribbon { transition: d 0.35s, opacity 0.35s }
  @starting-style { .ribbon { opacity: 0 } }
}

@media (width < 44rem) {
  .loom { grid-template-columns: 3.9rem minmax(0, 1fr); padding-inline: 0.6rem 1.1rem }
  .labels strong { font-size: 0.9rem }
  .labels small, .hour-room { font-size: 0.625rem }
  .tile span { display: none }
}

/* The zoom buttons go above the map, where they can't cover a name. */
.zooms { box-sizing: border-box; padding-top: 2.75rem }
.zooms :global(.zoomable-buttons) { top: auto; right: 0; bottom: calc(100% + .4rem) }

.unzoomed { width: 100cqw; height: 100cqh; scale: calc(1 / var(--zoom)); transform-origin: 0 0 }

.hill {
  position: relative; overflow: clip; isolation: isolate;
  width: calc(100cqw * var(--zoom, 1)); height: calc(100cqh * var(--zoom, 1));
  border-radius: var(--radius); user-select: none;
  background: light-dark(#e6f0f3, #161d24);
}
.hill > svg { position: absolute; inset: 0; width: 100%; height: 100%; pointer-events: none }

.terraces path { stroke: light-dark(#0000000f, #ffffff0d); vector-effect: non-scaling-stroke }
.terraces path:nth-child(1) { fill: light-dark(#dbe6c6, #232b1f) }
.terraces path:nth-child(2) { fill: light-dark(#e5e9cd, #272c20) }
.terraces path:nth-child(3) { fill: light-dark(#eeebd4, #2b2b21) }
.terraces path:nth-child(4) { fill: light-dark(#f4ebd9, #2d2922) }
.terraces path:nth-child(5) { fill: light-dark(#f7eadd, #2f2722) }

.alley, .stairs { stroke: light-dark(#94826c, #8d806f) }
.alley { stroke-width: 3.5 }
.stairs { stroke-width: 10; stroke-dasharray: 2.5 3.5 }
line.closed { opacity: .3 }
.tape { stroke: #f5c518; stroke-width: 5 }
.stripes { stroke: #222; stroke-width: 5; stroke-dasharray: 5 5 }
.stalk { stroke: var(--foreground); stroke-width: 1.5 }
.route { stroke: var(--primary); stroke-width: 10; stroke-linecap: round }
.later { stroke: var(--primary); stroke-width: 4.5; stroke-linecap: round }
.footsteps { stroke: #fff; stroke-width: 3; stroke-linecap: round; stroke-dasharray: 0 12 }
@media (prefers-reduced-motion: no-preference) { .footsteps { animation: walk .9s linear 5 } }
@keyframes walk { to { stroke-dashoffset: -12 } }

.tag, .pin { position: absolute; white-space: nowrap }
.hill > .stop-number { position: absolute; font-size: clamp(.72rem, 1.7cqw, .9rem); pointer-events: none }
.left-out { visibility: hidden }
.tag {
  padding: .2em .3em; border: 1px solid var(--border); border-radius: 1em; background: var(--card);
  font-size: clamp(.62rem, 1.5cqw, .82rem); font-weight: 600; line-height: 1.25; text-decoration: none;
}
.tag:hover { border-color: var(--primary) }
.tag > span { padding-inline: .2em; border-radius: 1em }
.tag.closed { padding-inline: .6em; color: var(--destructive) }
.uphill { color: var(--uphill) }
.downhill { color: var(--downhill) }
.rightward, .leftward { color: var(--foreground) }
.tag > .untimed { color: var(--muted-foreground); font-weight: 400 }
.tag > .taken { color: var(--primary-foreground); background: var(--primary) }

/* The button is a finger wide, and the dot is drawn in the middle of it. */
.pin { translate: -50% -50%; width: 2.25rem; height: 2.25rem; min-height: 0; padding: 0; border-radius: 50%; background: none; overflow: visible }
.pin::before {
  content: ""; position: absolute; inset: .6rem; border: 3px solid var(--foreground);
  border-radius: 50%; background: var(--card); transition: inset .12s;
}
/* The one that a press would take goes on top, so that it's the one that lights up. */
.pin.hovered { z-index: 1 }
.pin.hovered:hover::before, .pin[aria-pressed=true]::before { inset: .45rem }
.pin[aria-pressed=true]::before { border-color: var(--card); background: var(--primary); box-shadow: 0 0 0 2px var(--primary) }
.pin.new { pointer-events: none }
.pin.new::before { inset: .35rem; border: 2px dashed var(--primary) }
.pin > span {
  position: absolute; top: 50%; left: 50%; width: max-content; max-width: max(24cqw, 9em);
  padding: 0 .25em; border-radius: .4em; white-space: normal; overflow-wrap: anywhere; text-align: center;
  font: 600 clamp(.68rem, 1.7cqw, .95rem)/1.15 var(--font-heading); color: var(--foreground);
  background: light-dark(#f6f1e2cc, #24241dcc);
}
.pin[aria-pressed=true] > span { color: var(--primary-foreground); background: var(--primary) }

figcaption { display: flex; flex-wrap: wrap; gap: .25rem 1.25rem; font-size: .82rem; color: var(--muted-foreground) }
figcaption span { display: flex; align-items: center; gap: .4rem }
figcaption svg { width: 30px; height: 12px }

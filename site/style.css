@import "stet/look";

/* Roof tiles and whitewash. The build works out the page's other colors from this one. */
@palette { color: #b4491f; gray: warm }

:root {
  --font-heading: "Iowan Old Style", "Palatino Linotype", Palatino, Georgia, serif;
  --radius: 10px;
  --uphill: light-dark(#a63d14, #f5a07a);
  --downhill: light-dark(#17657d, #7cc7de);
}

.brand { font-family: var(--font-heading) }
.account { color: inherit; text-decoration: none; flex-wrap: nowrap; --gap: .5rem }
.empty { gap: .75rem }

/* A dispatcher's seven links need most of the bar. */
@media (48rem < width < 68rem) { .shell > header :is(.brand > span, .account > .wide-only) { display: none } }
@media (48rem < width < 54rem) { .shell > header nav svg { display: none } }
@media (width < 24rem) { .shell > header nav a { min-width: 0; padding-inline: 0; font-size: .65rem } }

/* Messages stand above a phone's bar, where one about a lost signal would cover the link to Round.
   The look sets this itself only for a shell that's directly in the body. */
@media (width <= 48rem) { :root:has(.shell) { --look-bottom-bar: calc(3.5rem + env(safe-area-inset-bottom)) } }

/* Signing in */
.doorway {
  display: flex; flex-wrap: wrap; gap: 2rem 5rem; align-content: center; align-items: center;
  justify-content: center; min-height: 100dvh; padding: 1.5rem;
}
.doorway > * { flex: 0 1 24rem }
.doorway > header { display: grid; gap: .75rem }
.doorway > header svg { width: 15rem; fill: var(--primary) }
.doorway > header path { fill: none; stroke: var(--primary); stroke-width: 3; stroke-linejoin: round }
.doorway > header strong { font: 600 2.4rem/1.1 var(--font-heading) }
.doorway > header p { font-size: 1.1rem; color: var(--muted-foreground) }
.sign-in { width: 100%; max-width: 24rem; margin-inline: auto }
.signed-out { visibility: hidden }
.sign-in-again { width: 26rem; border: 0; background: none; box-shadow: none }
.sign-in-again[open] { display: grid; gap: 1rem }
.sign-in-again > .row { order: -1 }
.sign-in-again::backdrop { background: var(--background) }

/* A map with a panel beside it, or under it on a phone */
.beside-map { display: grid; gap: 1.5rem; grid-template-columns: minmax(0, 1fr); align-items: start }
.beside-map > figure { margin: 0; display: grid; gap: .6rem; grid-template-columns: minmax(0, 1fr) }
@media (min-width: 60rem) {
  .beside-map { grid-template: auto 1fr / 22rem minmax(0, 1fr); column-gap: 2rem }
  .beside-map > figure { grid-area: 1 / 2 / 3; position: sticky; top: 4.5rem }
}
.map-frame { container-type: size; height: clamp(30rem, 100dvh - 9.5rem, 52rem) }

/* A label is a grid, and the closed list under this field would otherwise take a row of it. */
.picker { row-gap: 0 }
.picker input { margin-top: .35rem }

/* Routes */
.route-ends { display: grid; grid-template-columns: 1fr 1fr auto; gap: .5rem; align-items: end }
.route-ends input { min-width: 0; width: 100% }
.route-total, .leg-card { display: grid; gap: .25rem }
.route-total strong, .leg-card strong { font: 600 2.5rem/1.1 var(--font-heading) }
.leg-card h2 { display: flex; align-items: center; gap: .5rem }
.card strong.untimed { font-size: 1.4rem }
.profile { width: 100%; height: 4.5rem; overflow: visible }
.profile polygon { fill: var(--primary); opacity: .12 }
.profile polyline { fill: none; stroke: var(--primary); stroke-width: 2.5; stroke-linejoin: round; vector-effect: non-scaling-stroke }
.route-legs { display: contents }
.legs > li { flex-wrap: nowrap }
.legs b { white-space: nowrap }
b.untimed { font-weight: 400; color: var(--muted-foreground) }
.slope { flex: none; display: inline-grid; place-items: center; width: 1.75rem; height: 1.75rem; border-radius: 50%; font-weight: 700; background: var(--muted) }
.slope.uphill { color: var(--uphill) }
.slope.downhill { color: var(--downhill) }

/* Rounds */
.round-form fieldset, .clock-fields { min-width: 0; margin: 0; padding: 0; border: 0 }
.clock-fields { display: grid; grid-template-columns: minmax(8.5rem, 1fr) auto minmax(0, 1fr); gap: .25rem; align-items: end }
.clock-fields input { min-width: 0; width: 100% }
.entered { display: grid; gap: .35rem; margin: 0; padding: 0; list-style: none }
.entered li { display: grid; grid-template-columns: minmax(0, 1fr) minmax(0, 10.5rem) auto; gap: .5rem; align-items: center }
.entered b { overflow-wrap: anywhere }
.entered select { min-width: 0; width: 100% }
.part { display: grid; gap: .5rem; grid-template-columns: minmax(0, 1fr) }
.part.next { border: 2px solid var(--primary) }
.part > header { display: flex; flex-wrap: nowrap; align-items: center; gap: .5rem }
.part > :is(header, .legs, .arrival, .no-arrival) { margin: 0 }
.part h2 { flex: 1; min-width: 0; margin: 0 }
.part > header > b { white-space: nowrap }
.arrival { font-weight: 600; color: var(--primary-text); font-variant-numeric: tabular-nums }
.part, .ticks, .no-plan { overflow-wrap: anywhere }
.part .badge { flex: none }
.stop-number { flex: none; min-width: 1.6em; border-radius: 1em; font-weight: 700; line-height: 1.6; text-align: center; color: var(--background); background: var(--foreground) }
.ticks { display: grid; grid-template-columns: minmax(0, 1fr) auto; gap: .5rem; align-items: center }

/* A subtraction, set out as it would be on paper */
.sum { display: grid; grid-template-columns: 1fr auto; font-variant-numeric: tabular-nums }
.sum > * { padding-block: .2rem }
.sum > b { text-align: end; padding-inline-start: 1rem; white-space: nowrap }
.sum > :nth-last-child(-n + 2) { border-top: 1.5px solid var(--foreground); color: var(--primary-text) }

/* Reporting */
.trail { display: grid; margin: 0; padding: 0; list-style: none }
.trail li { position: relative; padding: .3rem 0 .3rem 1.6rem; font-weight: 600 }
.trail li::before, .trail li + li::after { content: ""; position: absolute; background: var(--primary) }
.trail li::before { left: 0; top: calc(50% - 6px); width: 12px; height: 12px; border-radius: 50% }
.trail li + li::after { left: 4.5px; bottom: 50%; width: 3px; height: 100% }
.choices { display: flex; flex-wrap: wrap; gap: .5rem }
.choices button { min-height: 2.6rem }
.lesson { margin: .1rem .3rem .1rem 0 }
.ideas { display: grid; gap: .4rem }
.ideas button { display: grid; justify-content: start; padding: .55rem .75rem; border: 1px solid var(--border); border-radius: var(--radius); background: var(--card); text-align: start; white-space: normal }
.ideas button:hover { border-color: var(--primary) }
.ideas small { color: var(--muted-foreground) }

/* Editing the map */
.editing .hill { cursor: crosshair }
.editing .pin { cursor: grab; touch-action: none }
.rename button { margin-top: 1.6rem }
.sliders { display: grid; grid-template-columns: 1fr 1fr; gap: 1rem }
.rename { display: grid; grid-template-columns: 1fr auto; gap: .5rem; align-items: start }
.path-fields { display: grid; grid-template-columns: 6.5rem minmax(0, 1fr); gap: .5rem }

/* People */
.people { display: grid; gap: 2rem; grid-template-columns: minmax(0, 1fr); align-items: start }
.people li { align-items: center; gap: .25rem .75rem }
.people li > .row { gap: 0; flex: 0 1 auto; flex-wrap: wrap }
@media (min-width: 60rem) { .people { grid-template-columns: minmax(0, 1fr) 22rem } }

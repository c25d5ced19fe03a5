@import "stet/look";

/* Signed work is in ink, and work that may never happen is in pencil. */
@palette { color: #2f4b9e; gray: warm }

.short-form { max-width: 26rem }
.pair { display: grid; grid-template-columns: repeat(auto-fit, minmax(10rem, 1fr)); gap: 1rem }

.who { display: flex; align-items: center; gap: 0.625rem; min-width: 0; color: inherit; text-decoration: none; font-weight: 500 }
.who small { display: block; color: var(--muted-foreground); font-weight: 400 }
.avatar.large { width: 3.25rem; height: 3.25rem; font-size: 1.125rem }

/* Charts */
:root {
  --ink: light-dark(#2f4b9e, #8ea8f5);
  --pencil: light-dark(#8797c8, #6577ad);
  --alarm: light-dark(#cf3b32, #f2877e);
}
.chart-tools { justify-content: space-between }
.stats + .chart-tools { margin-block-start: 2rem }
.legend { display: flex; flex-wrap: wrap; gap: 0.25rem 1rem; margin: 0; padding: 0; list-style: none; color: var(--muted-foreground); font-size: 0.8125rem }
.legend li { display: flex; align-items: center; gap: 0.375rem }
.swatch { width: 0.875rem; height: 0.875rem; border-radius: 2px }
.chart td.week, .chart th:not(:first-child, [aria-sort], :has(button)) { width: 4rem; min-width: 4rem; padding-inline: 2px; text-align: center; white-space: nowrap }
.chart :is(th, td):first-child { max-width: 16rem; white-space: normal }
@media screen { .chart { max-height: calc(100dvh - var(--look-bars) - 1rem) } }
.chart td.week > button { display: block; width: 100%; padding: 0.25rem; border-radius: var(--radius) }
.chart td.week > button:hover { background: var(--selected) }
.load { display: grid; gap: 0.25rem; font-size: 0.75rem; font-variant-numeric: tabular-nums; text-align: center; color: var(--muted-foreground) }
.load b { color: var(--foreground); font-weight: 600 }
.load.over .figures > :last-child { color: var(--destructive); font-weight: 700 }
.bar { position: relative; display: block; height: var(--bar-height, 3.5rem) }
.bar > span { position: absolute; inset-inline: 0 }
:is(.bar > span, .swatch) {
  print-color-adjust: exact;
  &.available { background: var(--secondary); box-shadow: 0 -1px var(--input) }
  &.certain { background: var(--ink) }
  &.overbooked { background: var(--alarm) }
  &.possible { --hatch: var(--pencil) }
  &.excess { --hatch: var(--alarm) }
  &.possible, &.excess { background: repeating-linear-gradient(135deg, var(--hatch) 0 1.5px, transparent 1.5px 4.25px), color-mix(in oklab, var(--hatch) 22%, var(--background)) }
}
.chart.tall { --bar-height: 9rem }
.share { display: block; margin-inline: 0.125rem; padding-block: 0.25rem; border: 1px solid transparent; border-radius: 4px; color: var(--muted-foreground); font-size: 0.8125rem; print-color-adjust: exact }
.share.certain { background: var(--ink); color: var(--background); font-weight: 600 }
.share.in_worst_case { border: 1px dashed var(--pencil); background: var(--selected); color: var(--foreground) }
.chart.tall .bar { margin-inline: 0.125rem }
.what-if { display: flex; flex-wrap: wrap; gap: 0.5rem 1rem; margin-block: 1.75rem; padding: 0.75rem 1rem }
.what-if.supposing { border-color: var(--warning-mark); background: var(--warning-soft) }
.what-if > p { flex-basis: 100%; font-size: 0.8125rem }
.pick { display: flex; flex: 1 1 20rem; align-items: center; gap: 0.75rem; min-width: 0 }
.pick > label { flex: none }
.pick > .multi-select { flex: 1; min-width: 0 }
.draft-impact { display: grid; gap: 0.75rem; min-width: 0 }
.strip { display: grid; grid-auto-flow: column; grid-auto-columns: minmax(3.25rem, 4.5rem); gap: 0.5rem; overflow-x: auto; text-align: center }
.strip.stale, .substitutes[aria-busy=true] table { opacity: 0.4 }
.strip small { display: block; margin-block-end: 0.25rem; color: var(--muted-foreground) }
@media (width < 40rem) {
  .chart .avatar { display: none }
  .pick > label { width: 6.5rem }
}
.shares h3 { color: var(--muted-foreground); font-size: 0.8125rem; font-weight: 600 }
.shares.left_out b { color: var(--muted-foreground); text-decoration: line-through }

/* Signing in */
.doorway { padding-block-start: 12vh }
.sign-in { width: 100%; max-width: 24rem; margin-inline: auto }
.sign-in .brand { display: flex; align-items: center; gap: 0.5rem; color: var(--primary-text) }
.signed-out { visibility: hidden }
.sign-in-again { width: 26rem; border: 0; background: none; box-shadow: none }
.sign-in-again[open] { display: grid; gap: 1rem }
.sign-in-again > .row { order: -1 }
.sign-in-again::backdrop { background: var(--background) }
fieldset[name=code] { display: contents }

/* A proposal */
.decision .late { color: var(--warning) }
.notes { white-space: pre-wrap; max-width: 48rem; overflow-wrap: anywhere }
dialog.roomy { width: 40rem; max-width: calc(100vw - 2rem) }
.timeline { display: grid; gap: 0.25rem; min-width: 12rem; text-align: start }
.line-buttons { display: flex; justify-content: end; width: max-content; margin-inline-start: auto }
.track { display: flex; height: 0.375rem; border-radius: 1rem; background: var(--secondary) }
.track > span { flex: 1; min-width: 0.375rem; border-radius: inherit; background: var(--chart-1) }
.badge.open { background: var(--selected); color: var(--primary-text) }
.decision { display: flex; flex-wrap: wrap; align-items: center; justify-content: space-between; gap: 1rem }
.decision > .stack { --gap: 0.5rem; flex: 1 1 22rem }
.decision .badge { margin-inline-end: 0.25rem }
.obstacles { display: grid; gap: 0.25rem; margin: 0; padding: 0; list-style: none }
.obstacles li { display: flex; gap: 0.5rem }
.obstacles button { flex: none; align-self: start }
.obstacles svg { flex: none; margin-block-start: 0.15em; color: var(--destructive) }
.titled { display: grid; font-weight: 500 }
.titled a { color: inherit; text-decoration: none }
.titled a:hover { text-decoration: underline }
.titled small { color: var(--muted-foreground); font-weight: 400 }

/* Alternatives and phases */
.family { overflow-x: auto; padding: 2px }
.phases, .choice { display: grid; gap: 0.5rem; justify-items: start }
.choice.several { padding: 0.5rem; border: 1px dashed var(--input); border-radius: calc(var(--radius) + 0.375rem) }
.choice > small { padding-inline: 0.25rem; color: var(--muted-foreground) }
.branch { display: flex; align-items: center; gap: 0.5rem }
.then { display: grid; justify-items: center; flex: none; color: var(--muted-foreground); font-size: 0.75rem }
.relative { display: grid; flex: none; gap: 0.375rem; width: 13rem; padding: 0.625rem 0.75rem; border: 1px solid var(--border); border-radius: var(--radius); background: var(--card); color: inherit; text-decoration: none; overflow-wrap: anywhere }
.relative:hover { background: var(--muted) }
.relative[aria-current] { border-color: var(--ring); box-shadow: 0 0 0 1px var(--ring) }
.relative > span { display: flex; justify-content: space-between; color: var(--muted-foreground) }
.following { overflow-wrap: anywhere }
.relative:is(.lost, .dropped) b { color: var(--muted-foreground); text-decoration: line-through }
.moving-phases td:first-child { white-space: normal; overflow-wrap: anywhere }
@media screen { .moving-phases { max-height: 18rem } }
.past-hours ul { margin-block: 0.25rem 0; overflow-wrap: anywhere }

/* Cover */
.substitutes { display: grid; gap: 0.5rem; min-width: 0 }
.substitutes :is(th, td) { white-space: normal }
.substitutes td label { display: flex; align-items: center; gap: 0.625rem; cursor: pointer }
.substitutes tr:has(:checked) { --row-background: var(--selected) }
@media screen { .substitutes > :has(table) { max-height: 21rem } }
@media (width < 40rem) {
  .substitutes :is(th, td) { padding-inline: 0.25rem }
  .substitutes :is(th, td):last-child { padding-inline: 1rem 0 }
}
.commitments, .commitment { display: grid; gap: 0.75rem; min-width: 0 }
.commitment { padding-block-start: 0.75rem; border-block-start: 1px solid var(--border) }
.commitment > .row { flex-wrap: nowrap }

.lineup { --plot-height: 9rem; --axis-width: 4.25rem; margin: 0 }
.drawing { position: relative; display: flex; gap: 6px; margin-top: .5rem; padding-left: var(--axis-width); font-size: var(--font-size) }
.drawing, .key { print-color-adjust: exact }

.axis { position: absolute; inset: 0 0 auto var(--axis-width); height: var(--plot-height) }
.axis div, .group .spread { position: absolute; inset-inline: 0 }
.axis small { position: absolute; left: calc(-1 * var(--axis-width)); translate: 0 -50%; color: var(--muted-foreground) }
.approved { top: 50%; border-top: 1px dashed var(--muted-foreground) }
.allowed { background: color-mix(in srgb, var(--foreground) 7%, transparent) }
.spread { border: 1px solid var(--success); border-radius: 3px; background: color-mix(in srgb, var(--success) 16%, transparent) }

.group { --tone: var(--warning); position: relative; display: flex; flex-direction: column; flex-basis: 0; min-width: 3px }
.group.kept { --tone: var(--success) }
.group > .plot { position: absolute; inset-inline: 0 }
.plot { position: relative; height: var(--plot-height) }
.mark { position: absolute; inset-inline: 12%; height: 4px; translate: 0 -50%; border-radius: 2px; background: var(--tone) }

/* A label hides where there's no room. The table has them all. */
.rolls { display: flex; flex: 1 }
.roll { container-type: inline-size; flex-basis: 0; min-width: 0; overflow: hidden; text-align: center }
.roll :global(.swatch) { display: block; width: 100%; height: 3.5rem; margin-block: .6rem .3rem; border-radius: 0 }
.roll b, .roll small { display: block; overflow: hidden; font-size: .75rem; white-space: nowrap; text-overflow: ellipsis }
.roll small { color: var(--muted-foreground); text-overflow: clip }

/* They all turn on their sides if the shortest roll gets less than 1.75rem. A query can't read a
   variable, but its em is the container's font size, so that's set to the width that they need. */
.frame { container: frame / inline-size; font-size: calc(1.75rem * var(--times-shortest) + var(--axis-width) + 12px) }
@container frame (width < 1em) {
  .roll b { max-height: 4rem; margin: .2rem auto 0; line-height: 1; writing-mode: vertical-rl }
  .roll small { font-size: .65rem }
}
@container (width < .75rem) { .roll b, .roll small { display: none } }

.fate {
  container-type: inline-size; height: 2.25rem; margin-top: .4rem; padding-top: .3rem; overflow: hidden;
  border-top: 3px solid var(--tone); color: var(--tone); font-size: .8rem; line-height: 1.05; text-align: center;
}
@container (width < 2.6rem) { .fate span { display: none } }

.totals { grid-template-columns: repeat(3, 1fr) }
@media (max-width: 40rem) {
  .totals { column-gap: .75rem }
  .totals dd:first-of-type { font-size: 1.3rem }
}

figcaption { display: flex; flex-wrap: wrap; gap: .25rem 1.25rem; margin-top: .25rem; font-size: .8rem; color: var(--muted-foreground) }
.key { display: inline-block; width: 1.1rem; height: .7rem; margin-right: .4rem }

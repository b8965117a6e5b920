.lineup { --plot-height: 9rem; --axis-width: 4.25rem; margin: 0 }
.drawing { position: relative; display: flex; gap: 6px; margin-top: .5rem; padding-left: var(--axis-width) }
.drawing, .key { print-color-adjust: exact }

.axis { position: absolute; inset: 0 0 auto var(--axis-width); height: var(--plot-height) }
.axis div, .group .spread { position: absolute; inset-inline: 0 }
.axis small { position: absolute; left: calc(-1 * var(--axis-width)); translate: 0 -50%; color: var(--muted-foreground) }
.approved { top: 50%; border-top: 1px dashed var(--muted-foreground) }
.allowed { background: color-mix(in srgb, var(--foreground) 7%, transparent) }
.spread { border: 1px solid var(--success); border-radius: 3px; background: color-mix(in srgb, var(--success) 16%, transparent) }

.group { --tone: var(--warning); position: relative; flex-basis: 0; min-width: 3px }
.group.kept { --tone: var(--success) }
.group > .plot { position: absolute; inset-inline: 0 }
.plot { position: relative; height: var(--plot-height) }
.mark { position: absolute; inset-inline: 12%; height: 4px; translate: 0 -50%; border-radius: 2px; background: var(--tone) }

/* A label is hidden where there's no room for it. The table has them all. */
.rolls { display: flex }
.roll { container-type: inline-size; flex-basis: 0; min-width: 0; text-align: center }
.roll :global(.swatch) { display: block; width: 100%; height: 3.5rem; margin-block: .6rem .3rem; border-radius: 0 }
.roll b, .roll small { display: block; overflow: hidden; font-size: .75rem; white-space: nowrap; text-overflow: ellipsis }
.roll small { color: var(--muted-foreground) }
@container (width < 1.4rem) { .roll b, .roll small { visibility: hidden } }

.fate {
  container-type: inline-size; display: block; margin-top: .4rem; padding-top: .2rem;
  border-top: 3px solid var(--tone); color: var(--tone); font-size: .8rem; text-align: center; white-space: nowrap;
}
@container (width < 4.5rem) { .fate span { visibility: hidden } }

figcaption { display: flex; flex-wrap: wrap; gap: .25rem 1.25rem; margin-top: .75rem; font-size: .8rem; color: var(--muted-foreground) }
.key { display: inline-block; width: 1.1rem; height: .7rem; margin-right: .4rem }

.days { display: grid; grid-auto-flow: column; grid-auto-columns: minmax(2.9rem, 1fr) }

.labels > span { display: grid; padding: 0.25rem 0; text-align: center; font-size: 0.8rem; line-height: 1.25; white-space: nowrap }
.labels small, .labels .weekend { color: var(--muted-foreground) }
.labels .marked { border-radius: var(--radius); background: var(--selected); color: var(--primary-text); font-weight: 600 }

.day { display: grid; gap: 0.1rem; padding-block: 0.4rem 0.15rem; border-radius: 4px; color: var(--tone-text); text-align: center; text-decoration: none }
.day:not(.tone-within) { background: var(--tone-soft); font-weight: 700 }
.day:hover { background: var(--accent) }
.day[aria-current] { outline: 2px solid var(--tone-text); outline-offset: -2px }
.total { font-size: 0.8rem; font-variant-numeric: tabular-nums }
.silent { opacity: 0.6 }

.plot { position: relative; display: flex; flex-direction: column-reverse; align-items: center; height: var(--plot-height, 3.5rem); border-bottom: 1px solid var(--border) }
.plot > .part { flex: none; width: min(56%, 3rem) }
.plot > .allowance { position: absolute; inset-inline: 0 }

.staying { background: var(--tone) }
.leaving { background: color-mix(in srgb, var(--tone) 35%, transparent); box-shadow: inset 0 0 0 1px var(--tone) }
.held { background: repeating-linear-gradient(135deg, var(--tone) 0 2px, transparent 2px 5px); box-shadow: inset 0 0 0 1px var(--tone) }
.allowance { border-top: 1px dashed var(--muted-foreground) }

.legend { --tone: var(--quiet); display: flex; flex-wrap: wrap; gap: 0.25rem 1.25rem; padding: 0; list-style: none; color: var(--muted-foreground); font-size: 0.8rem }
.legend li { display: flex; align-items: center; gap: 0.4rem; margin: 0 }
.legend .part { width: 0.9rem; height: 0.9rem }
.legend .allowance { width: 1.25rem }

/* The zoom buttons go in the padding, where they cover nobody. */
.chart { padding-bottom: 3.75rem; border: 1px solid var(--border); border-radius: var(--radius); background: var(--card) }
svg { display: block; width: 100% }
@media (max-width: 640px) { svg { max-width: 26rem } }

.line { fill: none; stroke: color-mix(in oklab, var(--primary-text) 45%, var(--card)) }
.line-held, .line-waiting { stroke: color-mix(in oklab, var(--held) 55%, var(--card)) }
.line-drops_out { stroke: var(--input) }
.line-drops_out, .line-waiting { stroke-dasharray: 4 4 }

.person { outline: none; fill: var(--foreground); cursor: pointer }
.name { font-size: 14px; font-weight: 600 }
.summary { font-size: 12.5px }

.ring { fill: none; stroke-width: 2 }
.person:hover .ring { stroke: var(--border) }
.person[aria-pressed=true] .ring { stroke: var(--foreground) }
.person:focus-visible .ring { stroke: var(--ring); stroke-width: 4 }

.face { fill: var(--muted); stroke: var(--border) }
.person-inherits { fill: var(--primary-foreground) }
.person-inherits .face { fill: var(--primary); stroke: none }
.person-held .face { fill: var(--held-wash); stroke: var(--held) }
.person-waiting .face { fill: var(--card); stroke: var(--held); stroke-dasharray: 4 4 }
.person-drops_out { fill: var(--muted-foreground) }
.person-drops_out .face { fill: var(--card); stroke: var(--input); stroke-dasharray: 4 4 }

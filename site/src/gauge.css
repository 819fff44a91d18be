/* The glow says how deep the withdrawal goes. */
[data-depth=ordinary] { --glow: #34e0a1 }
[data-depth=into_reserve] { --glow: #fbbf24 }
[data-depth=into_last_seeds] { --glow: #fb7185 }

.counted { --ink: #7dd3fc }
.alive, .left { --ink: var(--glow) }
.promised { --ink: #a78bfa }
.asked { --ink: #f5d0fe }
.reserve { --ink: #fff }

.gauge { display: flex; flex-wrap: wrap; align-items: center; justify-content: center; gap: .75rem var(--gauge-gap, 1.5rem); margin: 0 }

.dial {
  position: relative; flex: 0 1 var(--dial-size, 17rem); container-type: inline-size;
  background: radial-gradient(closest-side at 50% 56%, color-mix(in srgb, var(--glow) 15%, transparent), transparent);
}
svg { display: block; width: 100%; height: auto; overflow: visible }
circle {
  fill: none; stroke: var(--ink); filter: drop-shadow(0 0 3px var(--ink));
  transition: stroke-dasharray .4s, stroke-dashoffset .4s, stroke .4s;
}
.ring-92 { stroke-width: 2.5 }
.ring-77 { stroke-width: 12 }
.ring-62 { stroke-width: 6 }
circle.track { stroke: #ffffff12; filter: none }
circle.alive { opacity: .35; filter: none }
circle.left { filter: drop-shadow(0 0 6px var(--ink)) }
line { stroke: var(--ink); stroke-width: 2; filter: drop-shadow(0 0 1px #000) }
@media (prefers-reduced-motion) { circle { transition: none } }

.reading { position: absolute; inset: 12% 27% 0; display: grid; place-content: center; text-align: center; margin: 0 }
.reading strong {
  font: 600 14cqi/1.1 var(--font-figures); color: var(--glow);
  text-shadow: 0 0 .5em color-mix(in srgb, var(--glow) 60%, transparent);
}
.reading span { font-size: max(4.6cqi, .68rem); line-height: 1.2; color: var(--muted-foreground) }

dl { flex: 1 1 9rem; max-width: 22rem; display: grid; gap: .3rem; margin: 0; font-size: .875rem }
dl > div { display: flex; align-items: center; gap: .5rem }
dl > div::before { content: ""; flex: none; width: .5rem; height: .5rem; border-radius: 50%; background: var(--ink); box-shadow: 0 0 6px var(--ink) }
dl > .reserve::before { width: 2px; height: .75rem; margin-inline: 3px; border-radius: 0; box-shadow: none }
dt { color: var(--muted-foreground); font-weight: 400 }
dd { margin: 0 0 0 auto; font-family: var(--font-figures); color: var(--foreground) }

.strip { position: relative; flex: none; width: 9rem; height: .5rem; border-radius: 2px; background: #ffffff14 }
.strip span { position: absolute; inset-block: 0; border-radius: 2px; background: var(--ink) }
.strip .alive { opacity: .35 }
.strip .left { box-shadow: 0 0 8px var(--ink) }
.strip .reserve { width: 2px; inset-block: -3px }

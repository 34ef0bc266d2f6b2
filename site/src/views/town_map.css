.map { position: relative; min-width: 0; min-height: 0; container-type: size; overflow: hidden }
svg { display: block; width: 100cqw; height: 100cqh; user-select: none }
text { text-anchor: middle }

.street line { stroke-linecap: round }
.street text { fill: var(--soft-text); font-size: 14px }
.street .houses { stroke: #182434; stroke-width: 9; stroke-dasharray: 10 4; stroke-linecap: butt }
.junction { fill: var(--panel); stroke: #4b607a; stroke-width: 2; pointer-events: none }
.street { cursor: pointer }
.target { stroke: transparent; stroke-width: 26 }
.street:hover .target { stroke: #ffffff1c }
.street.selected .target { stroke: #ffffff40 }
.street.selected text { fill: #fff }
.emptied { stroke: var(--done); stroke-width: 4 }
.full { stroke: color-mix(in srgb, var(--crew) 70%, var(--panel)); stroke-width: 7 }
.glow { stroke-width: 18; opacity: 0.16 }
.status-collected text { fill: #71859c }
.status-amber :is(.full, .glow), .status-red :is(.full, .glow) { stroke: var(--tone) }
.status-amber text, .status-red text { fill: var(--tone) }

/* Red is dashed too, for those who can't tell it from amber. */
.status-red .full { stroke-dasharray: 7 11 }

.barrier, .truck { pointer-events: none }
.barrier circle { fill: var(--text); stroke: var(--panel); stroke-width: 3 }
.barrier path { stroke: var(--wall); stroke-width: 4 }
.truck rect { fill: var(--crew); stroke: var(--wall); stroke-width: 2 }
.truck text { fill: var(--wall); font-size: 14px; font-weight: 800 }
.broken { fill: #ffffff14; stroke: var(--text); stroke-width: 2.5; stroke-dasharray: 6 4.2 }

/* With no margin to sit in, the zoom buttons go over the river, where they hide no street. */
@container board (width < 960px) {
  .map :global(:has(> [aria-label="Zoom in"])) {
    inset: auto auto 2px 47%;
    translate: -50%;
    transform-origin: bottom;
    scale: 0.72;
  }
}

@media (width < 1000px) {
  .map { height: calc(62vw + 30px) }
}

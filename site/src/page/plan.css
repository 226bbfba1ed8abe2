.plan { flex: 1 1 0; width: 100%; min-height: 13rem; max-height: 22rem; user-select: none }
.floor { fill: #fffdf8 }
.ribbon { fill-opacity: 0.14; stroke-opacity: 0.6; stroke-dasharray: 3 2 }
.contents { pointer-events: none }
.splash { stroke: white }

line { stroke-width: 7; stroke-linecap: round }

.wall { cursor: pointer; outline: none }
.wall text { fill: var(--ink); font-size: 12px; font-weight: 600; text-anchor: middle }
.wall .letter { fill: white }
.target { fill: transparent; transition: fill 0.15s }
.wall:hover .target { fill: #33283f14 }
.wall:focus-visible .target { stroke: var(--ink); stroke-width: 1.5 }
.wall[aria-pressed="true"] .target { fill: #ffd04d99 }

.you path { fill: #d92b42; stroke: white }
.you circle { fill: var(--lantern); stroke: var(--ink) }
.start path { fill: none; stroke: #b81d36 }
.start text { fill: #75687f; font-size: 10px; font-style: italic }

@media (max-width: 52rem) and (orientation: portrait), (max-width: 38rem) {
  .plan { min-height: 17rem }
}

/* A high-contrast theme changes what's behind the plan, but none of an SVG's own colors. */
@media (forced-colors: active) {
  .wall .name { fill: CanvasText }
  .target { transition: none }
  .wall:focus-visible .target { stroke: CanvasText; stroke-width: 3 }
  .wall[aria-pressed="true"] .target { fill: Highlight }
  .wall[aria-pressed="true"] .name { fill: HighlightText }
}

/* Lengths are in the drawing's centimeters. */
text {
  font: 600 38px var(--font-sans);
  text-anchor: middle;
  dominant-baseline: central;
}

line, path, polyline { stroke-linecap: round; stroke-linejoin: round }

.ground rect { fill: var(--snow) }
.ground line { stroke: var(--grid); stroke-width: 2 }
.ground .major { stroke: var(--grid-major); stroke-width: 3 }
.ground text { fill: var(--muted-foreground); font-size: 34px; font-weight: 500 }

.building { fill: var(--station) }
.cable { stroke: #8fa3bd; stroke-width: 5 }
.chair rect { fill: #d8342c }
.chair path { stroke: var(--station); stroke-width: 4 }
.station text { fill: var(--station-text, #dbe5f2); text-anchor: end }
.gate rect { fill: #2fbf71 }
.gate path { fill: none; stroke: #06331b; stroke-width: 10 }
.gate.unused rect { fill: var(--alarm) }
.gate.unused path { stroke: white }

.fences line { stroke: var(--net); stroke-width: 11 }
.posts circle, .posts rect { fill: var(--post); stroke: var(--snow); stroke-width: 4 }

.entrance line { stroke: var(--sign); stroke-width: 9; stroke-dasharray: 2 18 }
.entrance circle { fill: var(--sign); stroke: var(--snow); stroke-width: 7 }
.entrance path { fill: var(--sign) }
.entrance text { fill: white; font-size: 48px; font-weight: 700 }

.lane.shared { --sign: #64748b }
.lane polyline { fill: none; stroke: var(--sign); stroke-width: 4; stroke-dasharray: 4 16; opacity: 0.6 }
.spot { stroke: var(--sign); stroke-width: 44; opacity: 0.13 }

.tag rect { fill: var(--tag, var(--card)); stroke: var(--tag, var(--grid-major)); stroke-width: 3 }
.tag text { fill: var(--tag-text, var(--foreground)) }
.tag.branch-tag { --tag: var(--station); --tag-text: white }
.tag.alarm { --tag: var(--alarm); --tag-text: white }

.merge circle { fill: #ffd23f; stroke: #1f2937; stroke-width: 5 }
.merge path { fill: none; stroke: #1f2937; stroke-width: 7 }

.fault { fill: none; stroke: var(--alarm); stroke-width: 7; stroke-dasharray: 18 20 }
.pinch { fill: var(--alarm); fill-opacity: 0.16; stroke: var(--alarm); stroke-width: 7 }

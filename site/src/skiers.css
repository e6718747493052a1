.skier path { stroke: color-mix(in srgb, var(--sign) 55%, var(--post)); stroke-width: 8; stroke-linecap: round }
.skier ellipse { fill: var(--sign) }
.skier circle { fill: white; stroke: #1f2937; stroke-width: 3 }

@media (prefers-reduced-motion: no-preference) {
  .gliding .skier { transition: transform 0.14s ease-out }
}

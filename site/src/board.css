.plan { touch-action: none; outline-offset: -3px; cursor: crosshair }
.plan:focus:not(:focus-visible) { outline: none }
.tool-move, .tool-erase { cursor: default }
.tool-move.can-grab { cursor: grab }
.tool-move.is-dragging { cursor: grabbing }
.tool-erase.can-grab { cursor: pointer }

.halo { fill: var(--halo); opacity: 0.4; --halo: #38a3ff }
.halo :global(line) { stroke: var(--halo); stroke-width: 44; stroke-linecap: round }
.halo.hovered { opacity: 0.22 }
.tool-erase .halo { --halo: var(--alarm) }
.crosshair { fill: none; stroke: var(--foreground); stroke-width: 5 }
.measure { --tag: var(--foreground); --tag-text: var(--background) }

@media screen {
  .sheet { width: min(54rem, 100vw - 1.5rem); max-width: none }
}

.sheet header { display: flex; flex-wrap: wrap; align-items: center; gap: 8px }
h2 { flex: 1 1 12rem; margin: 0; font-size: 1.35rem; overflow-wrap: anywhere }
h3 { margin: 16px 0 6px; break-after: avoid }
.note { margin: 4px 0; color: var(--muted-foreground); font-size: 0.8125rem }
h3 + .note { break-after: avoid }
.fault { margin: 4px 0; color: var(--alarm); font-weight: 600 }

.counts { display: flex; flex-wrap: wrap; justify-content: space-between; gap: 8px 14px; margin: 14px 0 }
.counts dt { color: var(--muted-foreground); font-size: 0.8125rem; font-weight: 400 }
.counts dd { margin: 0; font-size: 1.75rem; font-weight: 700; line-height: 1.2 }

.plan { break-inside: avoid; print-color-adjust: exact }
.sheet :global(td), .sheet :global(th) { height: auto; padding-block: 4px }
.fence-list :global(th) { white-space: normal }

.fence-number {
  fill: var(--foreground);
  font: 600 38px var(--font-sans);
  text-anchor: middle;
  dominant-baseline: central;
}

@media print {
  button { display: none }
  .plan { --station: #e5eaf1; --station-text: black; --snow: white; --post: black; max-height: 17cm }
}

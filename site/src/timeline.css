.timeline {
  display: flex;
  flex-wrap: wrap;
  align-items: center;
  gap: 4px 12px;
  padding: 6px 16px;
  border-top: 1px solid var(--border);
  background: var(--card);
}

button { flex: none; width: 40px; height: 40px; border-radius: 50% }
select { width: auto }
.moment { display: grid; width: 11.5rem; margin: 0; font-variant-numeric: tabular-nums; line-height: 1.3 }
.moment span { color: var(--muted-foreground); font-size: 0.8125rem }

.track { flex: 1 1 16rem; display: grid }
.track small { margin-left: 8px; line-height: 1.2; color: var(--muted-foreground); font-size: 0.75rem }
.track input { width: 100%; height: 18px; min-height: 0; margin: 0 }
.chart { width: calc(100% - 16px); height: 34px; margin: 3px 8px 0; overflow: visible }
.chart rect { fill: var(--muted) }
.chart polyline { fill: none; stroke: var(--sign); stroke-width: 3; vector-effect: non-scaling-stroke }

/* Lanes that wait as long as each other have the same line, so every other one is dashed. */
.chart polyline:nth-of-type(odd):not(:first-of-type) { stroke-dasharray: 7 7 }

@media (max-width: 40rem) {
  .moment { flex: 1 }
  .track { order: 1; flex-basis: 100% }
}

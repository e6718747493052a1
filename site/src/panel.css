.panel { display: flex; flex-direction: column; gap: 12px; padding: 14px 16px; background: var(--card) }
.section :global(tr) { --row-background: var(--card) }
.panel > :global(*) { flex: none }
.section { display: grid; grid-template-columns: minmax(0, 1fr); gap: 12px; margin: 0; padding: 0 }

.totals { display: flex; justify-content: space-between; gap: 12px; margin: 0 }
.totals dt { color: var(--muted-foreground); font-size: 0.8125rem; font-weight: 400; white-space: nowrap }
.totals dd { margin: 0; font-size: 1.6rem; font-weight: 700; font-variant-numeric: tabular-nums; line-height: 1.2 }
.totals .post-kinds { color: var(--muted-foreground); font-size: 0.75rem; font-weight: 400 }

.problem {
  display: grid;
  grid-template-columns: auto 1fr;
  gap: 8px;
  margin: 0;
  padding: 8px 10px;
  border-radius: var(--radius);
  background: color-mix(in srgb, var(--alarm) 11%, transparent);
  font-size: 0.875rem;
}

.problem :global(svg) { margin-top: 3px; color: var(--alarm) }
.note { margin: 0; color: var(--muted-foreground); font-size: 0.8125rem }
.pair { display: grid; grid-template-columns: 1fr 1fr; gap: 12px }
.pair :global(input) { min-width: 0 }

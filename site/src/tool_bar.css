.tool-bar { display: flex; flex-wrap: wrap; align-items: center; gap: 4px 16px; padding: 8px 16px 4px }

.tools {
  display: flex;
  gap: 2px;
  padding: 3px;
  border: 1px solid var(--border);
  border-radius: 10px;
  background: var(--card);
}

.tools button { flex: 1; flex-direction: column; gap: 1px; min-width: 3.5rem; height: auto; padding: 4px 6px; font-size: 0.75rem }
.tools [aria-pressed="true"] { background: var(--foreground); color: var(--background) }

/* Its height is fixed, so that the plan doesn't move under the pointer when the words change. */
.inspector { display: flex; flex: 1 1 18rem; align-items: center; gap: 8px; height: 2.75rem }
.inspector p { margin: 0; color: var(--muted-foreground); font-size: 0.875rem; line-height: 1.3 }
.inspector button { flex: none }

@media (max-width: 40rem) {
  .tools { flex: 1 1 100% }
  .tools button { min-width: 0 }
}

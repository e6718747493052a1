.unread-plan {
  display: flex;
  flex-wrap: wrap;
  align-items: center;
  gap: 8px;
  padding: 8px 16px;
  border-bottom: 1px solid var(--border);
  background: color-mix(in srgb, var(--alarm) 11%, var(--card));
  font-size: 0.875rem;
}

p { margin: 0 auto 0 0 }

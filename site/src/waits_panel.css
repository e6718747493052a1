.verdict { margin: 0; font-weight: 500; line-height: 1.4 }
.readings { display: grid; grid-template-columns: minmax(0, 1fr); gap: 10px; margin: 0; padding: 0; list-style: none }

.reading {
  display: grid;
  grid-template-columns: minmax(0, 1fr);
  gap: 6px;
  margin: 0;
  padding: 10px 12px;
  border: 1px solid var(--border);
  border-radius: var(--radius);
}

.reading header { display: flex; align-items: center; gap: 4px }
.reading header input { flex: 1; min-width: 0; font-weight: 600 }
.reading header input:not(:hover, :focus) { border-color: transparent; background: none; box-shadow: none }
.reading :global(input:not([type="range"])) { min-height: 28px; padding: 2px 6px }
.reading p { display: flex; align-items: center; gap: 5px; margin: 0; font-size: 0.8125rem }
.turns { color: var(--muted-foreground) }
.wait { font-size: 1.05rem; font-variant-numeric: tabular-nums; white-space: nowrap }

.sign {
  display: grid;
  flex: none;
  place-items: center;
  width: 26px;
  height: 26px;
  border-radius: 50%;
  background: var(--sign);
  color: white;
  font-weight: 700;
}

.bar { height: 8px; border-radius: 4px; background: var(--muted) }
.bar div { min-width: 8px; height: 100%; border-radius: 4px; background: var(--sign); transition: width 0.2s }

.crowd-field { display: flex; align-items: center; gap: 8px; color: var(--muted-foreground); font-size: 0.8125rem }
.crowd-field :global(input) { width: 4rem; text-align: right }
.crowd-field [type="range"] { flex: 1; min-width: 0 }

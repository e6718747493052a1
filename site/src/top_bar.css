.top-bar {
  display: flex;
  flex-wrap: wrap;
  align-items: center;
  gap: 4px;
  padding: 8px 16px;
  border-bottom: 1px solid var(--border);
  background: var(--card);
}

h1 { display: flex; align-items: center; gap: 10px; margin: 0 12px 0 0; font-size: 1.1rem; white-space: nowrap }
.logo { display: grid; place-items: center; width: 32px; height: 32px; border-radius: 7px; background: #d52b1e; color: white }
input { flex: 1; width: 6rem; min-width: 6rem; max-width: 20rem; margin-right: auto }
input:not(:hover, :focus) { border-color: var(--border); box-shadow: none }
.choice { display: grid }
.choice small { color: var(--muted-foreground) }
.earlier-name { white-space: normal; overflow-wrap: anywhere }
.buttons { display: flex; gap: 2px }

@media (max-width: 40rem) {
  .top-bar { padding-inline: 10px }
  h1 { margin-right: 4px; font-size: 1rem }
  .buttons { gap: 0; margin-right: auto }
  .primary span { display: none }
}

.help { width: min(50rem, 100vw - 1.5rem); max-width: none }
header { display: flex; align-items: center; justify-content: space-between; margin-bottom: 12px }
h2 { margin: 0 }
ul { display: grid; align-content: start; gap: 12px; margin: 0; padding: 0; list-style: none }
.columns { --gap: 32px }

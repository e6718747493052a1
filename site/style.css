@import "stet/look";

@palette { color: #1d5fc4; gray: cool; buttons: ink }

:root {
  --snow: light-dark(#fbfdff, #16202f);
  --grid: light-dark(#e6eef7, #1f2c3f);
  --grid-major: light-dark(#c9d8e9, #33455f);
  --station: light-dark(#24344d, #2b3b55);
  --alarm: light-dark(#d11f1f, #f05252);
  --net: #f97316;
  --post: light-dark(#1f2937, #e5e7eb);
}

.sign-a { --sign: light-dark(#1d6fe0, #3b82f6) }
.sign-b { --sign: light-dark(#c2258c, #db3fa3) }
.sign-c { --sign: light-dark(#0b8578, #12a090) }
.sign-d { --sign: light-dark(#7240d8, #8f68ee) }
.sign-e { --sign: light-dark(#a16207, #bd7d12) }
.sign-f { --sign: light-dark(#4d7c0f, #5f9618) }

.plan { display: block; width: 100%; user-select: none }

.workbench { display: flex; flex-direction: column; min-width: 0; margin: 0; padding: 0; background: var(--muted) }
.board { position: relative; height: 85vw; max-height: 75dvh }
.board .plan { width: 100%; height: 100% }

/* On a wide screen the planner fills the window, and only the panel scrolls. */
@media screen and (min-width: 60rem) {
  .planner { display: grid; grid-template: auto minmax(0, 1fr) / minmax(0, 1fr) 24rem; height: 100dvh }
  .top-bar { grid-column: 1 / -1 }
  .board { flex: 1; height: auto; min-height: 0; max-height: none }
  .zoomable-buttons { flex-direction: column; margin-bottom: 1.75rem }
  .panel { overflow-y: auto; border-left: 1px solid var(--border) }
}

@media print {
  .planner:has(> .sheet) > :not(.sheet) { display: none }
}

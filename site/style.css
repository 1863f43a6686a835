@import "stet/look";

@palette { color: #5b3a8e; gray: warm }

:root {
  --font-heading: "Iowan Old Style", "Palatino Linotype", Palatino, Georgia, serif;
  --ink: #3a2a4d;
  --faint-ink: #6d6078;
  --paper: #fffcf4;
  --parchment: #f6ecd8;
  --rule: #e2d4b8;
  --gold: #f6bd3b;
  --dark-gold: #8a5a00;
  --tape: #c62f3e;
  --royal: #5b3a8e;
  --queen: #17695f;

  /* The most of a narrow window that the King's papers may cover. */
  --floating-height: 58dvh;
}

/* A row that gets the focus is scrolled clear of the bars that stick to the window. */
html { scroll-padding-block: 4.5rem }
.page { min-height: 100dvh; background: var(--parchment); color: var(--ink) }

[data-wing="kitchen"] { --wing: #d98868; --wall: #fbe3d3 }
[data-wing="laundry"] { --wing: #7f9fd6; --wall: #e1eafa }
[data-wing="bathroom"] { --wing: #5fb5b5; --wall: #d6f1ee }
[data-wing="garden"] { --wing: #85b46a; --wall: #e4f2d4 }
[data-wing="library"] { --wing: #a78bd0; --wall: #ebe2f8 }
[data-wing="bedroom"] { --wing: #dd8aab; --wall: #fbe1ea }

h1, h2 { font-family: var(--font-heading); font-variant-numeric: lining-nums; letter-spacing: 0 }

.masthead { position: relative }

.board {
  display: grid;
  grid-template-columns: minmax(0, 1fr) 23.5rem;
  gap: 0.55rem 1rem;
  align-items: start;
  max-width: 88rem;
  margin: 0 auto;
  padding: 0.55rem 1rem 4.5rem;
}

.advice { grid-column: 1 / -1; max-width: none; margin: 0; font: italic 1.02rem/1.3 var(--font-heading) }
.advice b { color: var(--royal); font-style: normal }
.damaged { max-width: none; margin: 0; padding: 0.4rem max(1rem, 50% - 43rem); background: var(--tape); color: white }
.paper { background: var(--paper); border: 1px solid var(--rule); border-radius: 12px }

.page dialog { width: 34rem; border: 4px double #d9c391; background: var(--paper); color: var(--ink) }
.page dialog h2 { font-size: 1.5rem }

/* Notices keep clear of the desk. */
.toasts { --toasts-inset: auto auto 1rem 1rem }

@media (width < 60rem) {
  .toasts { --toasts-inset: 7rem 1rem auto auto }
  html { scroll-padding-block: 8rem calc(var(--floating-height) + 2rem) }
  .board { display: flex; flex-direction: column; align-items: stretch; padding-inline: 0.4rem }
  .advice { padding-inline: 0.4rem; font-size: 0.9rem }
}

/* The drawings on the board take the theme's colors. The picture of the palace keeps its own. */
@media (forced-colors: active) {
  .board :is(.chore, .legend, svg) {
    --ink: CanvasText;
    --faint-ink: CanvasText;
    --rule: GrayText;
    --gold: Highlight;
    --dark-gold: Highlight;
    --tape: LinkText;
    --royal: CanvasText;
  }

  .damaged { border: 2px solid }
}

@media (prefers-reduced-motion: reduce) {
  *, *::before { animation: none !important; transition: none !important }
}

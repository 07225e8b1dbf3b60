.page { max-width: 1640px; margin-inline: auto; padding: 0 20px 12px; background: none }

/* Where room is short the title takes two lines, so that no button is left on a row of its own. */
header { display: flex; flex-wrap: wrap; align-items: center; gap: 8px 4px; padding-block: 10px }
h1 { flex: 1 1 0; margin: 0; font-size: 1.75rem; font-weight: 400; letter-spacing: 0 }
h1 em { color: var(--ink) }
.choices { display: flex; gap: 6px; margin-right: 8px }

/* The sky is as large as the window's height allows, and the traces get the rest of the width. */
main {
  display: grid;
  grid-template-columns: clamp(420px, (100dvh - 176px - var(--chase-room, 0px)) * 4 / 3, 60%) minmax(0, 1fr);
  align-items: start;
  gap: 10px 16px;
}

/* A chase's bar shares the coach's row, over the traces, and that costs the coach another line. */
main.chasing { --chase-room: 22px }
main.chasing > :global(.coach) { grid-column: 1 }

.board, .panel { display: grid; grid-template-columns: minmax(0, 1fr); gap: 10px }

@media (width < 800px), (orientation: portrait) {
  .page { padding-inline: 10px }
  main { grid-template-columns: minmax(0, 1fr) }
  .board { display: contents }
}

@media (width < 1024px) {
  header { column-gap: 0 }
  h1 { font-size: 1.2rem; line-height: 1 }
}

@media (width < 720px) {
  .choices { order: 1; gap: 4px; width: 100%; margin: 0 }
}

@media (width < 360px) {
  h1 { font-size: 1.1rem }
}

/* Here the sky stays at the top (sky.css), and whatever takes the focus has to scroll clear of it. */
@media (width < 640px) and (height > 600px) {
  main :global(button) { scroll-margin-top: 75vw }
}

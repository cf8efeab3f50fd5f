/* The picture is as large as it can be while its keys still fit in the window. */
main {
  --picture: clamp(480px, (100dvh - 230px) * 1.23, 960px);
  max-width: calc(var(--picture) + 560px); margin: 0 auto; padding: 12px 24px 40px;
}

.board {
  display: grid; grid-template-columns: minmax(0, var(--picture)) minmax(430px, 1fr); gap: 12px 20px;
  align-items: start; margin: 12px 0;
}

.masthead { display: flex; flex-wrap: wrap; align-items: center; gap: 0 16px; }
.masthead h1, .masthead p { margin: 0; }
.tools { display: flex; flex-wrap: wrap; gap: 6px; margin-left: auto; }

.playground, .panels { display: grid; grid-template-columns: minmax(0, 1fr); gap: 12px; }
.legend { margin: 0; font-size: 0.85rem; }
.scene { position: relative; }

.news {
  position: absolute; top: 3%; left: 50%; translate: -50%; margin: 0; padding: 5px 18px;
  border-radius: 99px; background: #fffbe8e8; color: #2b1d2e;
  font: 600 1.15rem var(--font-heading); white-space: nowrap; pointer-events: none;
}

/* A long rhyme pushes the piano down the page, and the picture follows it to the board's foot. */
@media (min-width: 961px) and (min-height: 620px) {
  .playground { position: sticky; top: 12px; }
}

@media (max-width: 960px) {
  main { max-width: 720px; }
  .board { grid-template-columns: minmax(0, 1fr); }
  .masthead p { display: none; }
}

@media (max-width: 600px) {
  main { padding-inline: 12px; }
  .masthead h1 { font-size: 1.3rem; }
  .news { top: 2%; padding: 2px 12px; font-size: 0.9rem; }
}

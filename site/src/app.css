main { max-width: 1260px; margin: 0 auto; padding: 12px 24px 40px; }

.masthead { display: flex; flex-wrap: wrap; align-items: center; gap: 0 16px; margin-bottom: 12px; }
.masthead h1, .masthead p { margin: 0; }

.playground { display: grid; gap: 12px; max-width: 720px; }
.scene { position: relative; }

.news {
  position: absolute; top: 3%; left: 50%; translate: -50%; margin: 0; padding: 5px 18px;
  border-radius: 99px; background: #fffbe8e8; color: #2b1d2e;
  font: 600 1.15rem var(--font-heading); white-space: nowrap; pointer-events: none;
}

@media (max-width: 600px) {
  main { padding-inline: 12px; }
  .news { top: 2%; padding: 2px 12px; font-size: 0.9rem; }
}

/* Its height is fixed, so that the keys under it stay still while they're tapped. */
.cue { display: grid; grid-template: 30px 28px / minmax(0, 1fr); margin-top: -6px; }

p { display: flex; align-items: center; gap: 8px; margin: 0; padding: 0 10px; white-space: nowrap; }
span { overflow: hidden; text-overflow: ellipsis; }
small { margin: 0 0 0 auto; color: inherit; font-variant-numeric: tabular-nums; }
b { font: 700 1.25rem var(--font-heading); }
.trick { border-radius: 8px; background: #ffd04a; color: #21151a; }
.trick span { font-weight: 700; }

@media (min-width: 961px) {
  .cue { display: none; }
}

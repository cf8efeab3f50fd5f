.keys { display: grid; grid-template-columns: 1fr 1.2fr 1fr; gap: 12px; padding-bottom: 6px; }

.key {
  position: relative; display: grid; place-content: center; justify-items: center;
  min-width: 0; height: 76px; border-radius: 16px; color: #21151a;
  background: oklch(0.87 0.09 var(--hue));
  box-shadow: 0 6px 0 oklch(0.64 0.12 var(--hue));
  transition: background 0.12s, box-shadow 0.06s, translate 0.06s;
  touch-action: manipulation; user-select: none;
}

.key:hover { background: oklch(0.9 0.08 var(--hue)); }
.key:active { translate: 0 5px; box-shadow: 0 1px 0 oklch(0.64 0.12 var(--hue)); }
.key:disabled { color: var(--muted-foreground); background: var(--muted); box-shadow: none; }

/* This takes the presses. It stays put while the key sinks, and while crowns and "now" come and go. */
.key::before { content: ""; position: absolute; inset: 0; transition: translate 0.06s; }
.key:active::before { translate: 0 -5px; }
.key:has(.now)::before { top: -12px; }
.key > * { pointer-events: none; }

strong { display: flex; align-items: center; gap: 7px; font-size: 1.2rem; }
.landing { max-width: 100%; overflow: hidden; text-overflow: ellipsis; white-space: nowrap; }
.crown { position: absolute; top: 7px; left: 10px; }
.crown :global(svg) { fill: #ffd04a; }
.now {
  position: absolute; top: -12px; left: 50%; translate: -50%; padding: 0 12px 2px;
  border: 2px solid #ffd04a; border-radius: 99px; background: #21151a; color: #ffd04a;
  font-weight: 700; line-height: 1.3;
}

.cap { position: absolute; top: 4px; right: 7px; }
.cap :global(kbd kbd) { border: 0; border-radius: 5px; background: #fff9; color: #21151a; }

@media (max-width: 600px) {
  .keys { gap: 8px; }
  strong { gap: 4px; font-size: 1rem; }
  .crown { top: 1px; left: 8px; }
  .cap { display: none; }
}

.piano { --key: calc(100% / 15); position: relative; height: 88px; touch-action: manipulation; }

button {
  position: absolute; top: 0; left: calc(var(--step) * var(--key));
  display: grid; place-content: end center; width: var(--key); height: 100%; min-width: 0; min-height: 0;
  padding: 0 0 8px; border: 1px solid #b9aea6; border-radius: 0 0 7px 7px;
  background: #fffdf7; box-shadow: inset 0 -6px oklch(0.78 0.15 var(--hue));
  color: #21151a; font-size: 0.75rem; font-weight: 600;
}

.sharp {
  z-index: 1; left: calc((var(--step) + 0.66) * var(--key));
  width: calc(var(--key) * 0.68); height: 56%;
  border-color: #2b1d2e; border-radius: 0 0 5px 5px; background: #2b1d2e; box-shadow: none;
}

button:hover { background: oklch(0.92 0.06 var(--hue)); }
button[aria-pressed="true"] { background: oklch(0.78 0.15 var(--hue)); }

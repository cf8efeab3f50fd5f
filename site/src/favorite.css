.faces { display: grid; grid-template-columns: repeat(auto-fit, minmax(42px, 1fr)); gap: 4px; }

.face {
  display: grid; justify-items: center; gap: 4px; min-width: 0; padding: 6px 0 2px;
  border-radius: 12px; font-size: 0.8rem;
}

.face svg {
  width: 42px; height: 42px; border-radius: 50%; background: oklch(0.87 0.09 var(--hue));
  transition: scale 0.15s;
}

.face span { max-width: 100%; overflow: hidden; text-overflow: ellipsis; white-space: nowrap; }
.face:hover svg { scale: 1.08; }
.face.out svg { opacity: 0.4; }
.face[aria-pressed="true"] { background: none; font-weight: 700; }
.face[aria-pressed="true"] svg { box-shadow: 0 0 0 2px var(--card), 0 0 0 5px #eab12b; }

.advice { display: flex; align-items: center; gap: 12px; min-height: 3rem; }
.advice p { flex: 1; overflow-wrap: anywhere; }
.advice button { flex: none; }

.tricks { margin: 2px 0 0; padding-left: 1.5em; font-weight: 600; overflow-wrap: anywhere; }
.tricks li { margin: 0; }

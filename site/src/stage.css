.stage { display: block; width: 100%; border-radius: 20px; user-select: none; }
.path { fill: none; stroke: #fff3c426; stroke-width: 46; }

.child { cursor: pointer; outline: none; transition: translate 0.7s ease-in-out, scale 0.7s; }
.child:focus-visible .shadow { stroke: #ffd04a; stroke-width: 6; }
.shadow { fill: #10281c55; stroke: transparent; stroke-width: 3; transition: stroke 0.15s; }
.next .shadow { stroke: #fffbe8; }

.tag { transform-origin: 0 9px; scale: 1.2; }
.tag rect { fill: #10281c99; }
.name { fill: #fffbe8; font-size: 15px; font-weight: 700; text-anchor: middle; }
.child:is(:hover, [aria-pressed="true"]) .tag rect { fill: #fffbe8; }
.child:is(:hover, [aria-pressed="true"]) .name { fill: #2b1d2e; }
.child.flagged .tag rect { fill: #ffd04a; }
.child.flagged .name { fill: #2b1d2e; }
.child.flagged[aria-pressed="true"] .tag rect { stroke: #fffbe8; stroke-width: 2; }

.glow { pointer-events: none; }
.glow circle { fill: oklch(0.82 0.15 var(--hue)); opacity: 0.22; transform-origin: 0 -38px; }

.flag path { fill: #ffd04a; stroke: #ffd04a; stroke-width: 3; stroke-linejoin: round; }
.flag text { fill: #2b1d2e; font-size: 15px; font-weight: 700; text-anchor: middle; }

.way path {
  fill: none; stroke: #fffbe877; stroke-width: 5; stroke-linecap: round; stroke-linejoin: round;
}

.hand {
  scale: 0.76; transition: rotate 0.16s ease-out;
  stroke: #3b2a3a; stroke-width: 3; stroke-linejoin: round;
}

.hand > * { translate: 6px 0; }
.glove { fill: #fffbe8; }
.knuckles { fill: none; stroke-width: 2; stroke-linecap: round; }
.cuff { fill: #e2574c; }

.bubble { fill: #fffbe8; pointer-events: none; }
.bubble text { fill: #2b1d2e; font: 700 23px var(--font-heading); text-anchor: middle; }

.bubble.final { animation: fade 0.6s 1s forwards; }

@media (max-width: 600px) {
  .tag { scale: 1.35; }
}

@media (prefers-reduced-motion: no-preference) {
  .glow circle:last-child { animation: ripple 2.4s ease-out infinite; }
  .bubble { animation: pop 0.16s ease-out; }
}

@media (prefers-reduced-motion: reduce) {
  .child, .hand { transition: none; }
}

@keyframes ripple { from { scale: 0.6; opacity: 0.6; } to { scale: 1.35; opacity: 0; } }
@keyframes fade { to { opacity: 0; } }
@keyframes pop { from { scale: 0.4; } }

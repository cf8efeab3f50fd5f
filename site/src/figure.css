.limb, .shoes, .cheeks, .eyes, .line { fill: none; stroke-linecap: round; stroke-linejoin: round; }
.limb { stroke-width: 7; }
.shoes { stroke: #3b2a3a; stroke-width: 7; }
.cheeks { stroke: #f0605a; stroke-width: 8; opacity: 0.35; }
.eyes { stroke: #21151a; stroke-width: 4.4; }
.line { stroke: #21151a; stroke-width: 1.8; }
.shirt { fill: oklch(0.76 0.15 var(--hue)); }
.crown { fill: #ffd04a; stroke: #9c6a08; stroke-width: 1.5; stroke-linejoin: round; }
.mouth { fill: #5d1626; }
.note { fill: #21151a; font-size: 12px; font-weight: 700; text-anchor: middle; }

.body { transition: translate 0.5s; }
.holding .body { translate: 0 10px; }

@media (prefers-reduced-motion: no-preference) {
  .singing { animation: hop 0.32s ease-out; }
  .holding .body { animation: sway 3.2s ease-in-out infinite alternate; }
}

@keyframes hop { 35% { translate: 0 -13px; } }
@keyframes sway { from { rotate: -3deg; } to { rotate: 3deg; } }

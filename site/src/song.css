ol {
  display: grid; grid-template-columns: repeat(auto-fill, minmax(min(170px, 40%), 1fr)); gap: 10px;
  margin: 0; padding: 0; list-style: none;
}

li { margin: 0; }
li p { padding: 3px 4px 0; font-size: 0.9rem; }
svg { display: block; width: 100%; border-radius: 12px; background: #1d2447; }

.ahead { color: var(--muted-foreground); }
.ahead svg { background: var(--muted); }

.held { stroke: oklch(0.76 0.15 var(--hue) / 0.5); stroke-width: 5; }
polyline { fill: none; stroke: #fffbe866; stroke-linejoin: round; }
circle { fill: oklch(0.8 0.15 var(--hue)); }
circle.last { stroke: #fffbe8; stroke-width: 2; }

@media (max-width: 600px) {
  .ahead { display: none; }
}

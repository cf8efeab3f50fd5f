.scenery * { transition: fill 1.6s, opacity 1.6s, translate 1.6s; }

.sunset { opacity: calc(var(--dusk) * 2); }
.night { opacity: calc(var(--dusk) * 2 - 1); }
.sun { fill: #ffd86b; translate: 0 calc(var(--dusk) * var(--dusk) * 150px); }
.star { fill: #fff6d8; }

.hills { fill: color-mix(in oklab, #8dba86, #272a5a calc(var(--dusk) * 100%)); }
.tree { fill: color-mix(in oklab, #3f7d52, #14213d calc(var(--dusk) * 100%)); }
.meadow { fill: color-mix(in oklab, #57984f, #17324a calc(var(--dusk) * 100%)); }
.tuft { fill: none; stroke: #0d2b1c30; stroke-width: 2; stroke-linecap: round; }
.daisy { fill: #fffbe8; opacity: calc(0.8 - var(--dusk) * 0.65); }
.firefly { fill: #fff3a0; stroke: #fff3a030; stroke-width: 7; }

@media (prefers-reduced-motion: no-preference) {
  .firefly { animation: drift 3.7s ease-in-out infinite alternate; }
}

@keyframes drift { to { translate: 14px -16px; opacity: 0.1; } }

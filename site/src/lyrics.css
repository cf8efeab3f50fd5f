.progress { margin-right: auto; font-size: 0.85rem; font-variant-numeric: tabular-nums; }

.line { display: flex; flex-wrap: wrap; }

/* Every row has room for a mark, so that the words stay still as marks come and go. */
.syllable {
  position: relative; flex: 1 1 0; min-width: fit-content; padding-bottom: 15px; border-radius: 8px;
  text-align: center;
}

.syllable[aria-current="true"] { background: color-mix(in oklab, var(--primary) 14%, transparent); }

/* These are the five lines of a treble staff, on which a step is 3px. */
.staff {
  position: relative; display: block; height: 60px;
  background: repeating-linear-gradient(var(--border) 0 1px, transparent 1px 6px)
    0 21px / 100% 25px no-repeat;
}

.bead {
  position: absolute; left: 50%; bottom: calc(var(--step) * 3px); translate: -50%;
  min-width: 29px; border: 2px solid oklch(0.72 0.15 var(--hue)); border-radius: 10px;
  background: var(--card); font-size: 10.5px; font-weight: 700; line-height: 13px;
  transition: bottom 0.25s, background 0.1s;
}

.sung .bead { background: oklch(0.78 0.15 var(--hue)); color: #21151a; }
.last .bead { outline: 2px dotted var(--muted-foreground); outline-offset: 2px; }

.word { display: block; padding: 0 2px 2px; font: 1.2rem var(--font-heading); overflow-wrap: anywhere; }
.sung .word { color: var(--muted-foreground); }
.last .word { font-weight: 700; }

.mark {
  position: absolute; bottom: 1px; left: 50%; translate: -50%; padding: 0 4px; border-radius: 5px;
  background: #ffd04a; color: #21151a; font-size: 11px; font-weight: 700; line-height: 15px;
}

@media (max-width: 600px) {
  .progress { order: 1; flex-basis: 100%; }
  .word { font-size: 0.95rem; }
  .mark { padding: 0 2px; font-size: 10px; }
}

textarea { min-height: 7rem; max-height: 14rem; font: 1.15rem/1.4 var(--font-heading); }
.classics, .preview { display: flex; flex-wrap: wrap; gap: 6px; }
.preview { align-content: start; height: 7rem; overflow-y: auto; }
.tally { width: 100%; margin: 0; font-weight: 600; }

.piece {
  padding: 1px 9px; border: 1px solid var(--border); border-radius: 8px;
  font-family: var(--font-heading); overflow-wrap: anywhere;
}

footer small { margin-right: auto; }

.who, .tunings { display: flex; flex-wrap: wrap; align-items: center; gap: 4px; }
.who input { flex: 1; width: 7rem; font-weight: 700; text-align: center; }
.tunings span { flex-basis: 100%; font-size: 0.85rem; }

/* My notes comes and goes without moving the tunings from under the pointer. */
.tunings .mine { margin-left: auto; }

@media (max-width: 600px) {
  .who input { flex-basis: calc(100% - 6rem); }
  .who .small, .tunings button { flex: 1; }
  .tunings .mine { flex-basis: 100%; }
}

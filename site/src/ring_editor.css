.who, .tunings { display: flex; flex-wrap: wrap; align-items: center; gap: 4px; }
.who input { flex: 1; width: 7rem; font-weight: 700; text-align: center; }
.tunings span { margin-right: auto; font-size: 0.85rem; }

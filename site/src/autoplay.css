.transport { display: flex; flex-wrap: wrap; align-items: center; gap: 8px 16px; }
.play { min-width: 9rem; }

label { display: flex; align-items: center; gap: 8px; font-weight: 400; }
.rescuing { white-space: nowrap; }
.tempo { flex: 1 0 9rem; }
.tempo input { width: 100%; min-width: 5rem; max-width: 12rem; }

@media (max-width: 600px) {
  .transport { display: grid; grid-template-columns: 1fr 1fr; }
  .tempo input { min-width: 0; }
}

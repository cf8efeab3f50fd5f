.transport { display: flex; flex-wrap: wrap; align-items: center; gap: 8px 16px; }
.play { min-width: 9rem; }

label { display: flex; flex: 1; align-items: center; gap: 8px; font-weight: 400; }
input { width: 100%; min-width: 5rem; max-width: 12rem; }

@media (max-width: 600px) {
  .transport button { flex: 1; }
  label { order: 1; flex-basis: 100%; }
  input { max-width: none; }
}

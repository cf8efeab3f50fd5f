.take-back { touch-action: manipulation; }

@media (max-width: 600px) {
  .take-back { grid-column: 1 / -1; }
}

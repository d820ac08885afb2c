.toolbar { display: flex; flex-wrap: wrap; align-items: center; gap: 0 4px; margin-block: -8px; }
#question { outline: none; }
.charts { margin-inline-start: auto; padding-inline: 8px; font-size: 0.85rem; }
.new-charts { width: min(44rem, 100vw - 24px); max-width: none; }

@media (max-width: 640px) {
  .toolbar { justify-content: space-between; }
  .charts { order: -1; width: 100%; text-align: center; }
}

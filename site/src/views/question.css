.how { margin: 0; }
.answers { display: flex; flex-wrap: wrap; gap: 8px; }
.answer { flex: 1 1 auto; min-height: 44px; gap: 8px; padding-inline: 10px; font-weight: 600; }
.answer.moves {
  border-color: light-dark(#c98a12, #b98a2c);
  background: light-dark(#fff3d6, #3d2f12);
}
.answer.absent {
  border-color: light-dark(#3c9a85, #3c8a78);
  background: light-dark(#e3f6f0, #12332d);
}
.sources { font-size: 0.9rem; }
.sources ul { margin: 4px 0 0; padding: 0; list-style: none; }
.sources li { margin: 0; }
.blurred { margin: 6px 0 0; color: light-dark(#8a5a00, var(--suspected)); }

@media (hover: none), (max-width: 640px) {
  .answer :global(kbd) { display: none; }
}

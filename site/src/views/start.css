/* The forms stretch, so that the two panels' buttons line up. */
.panel > :global(form) { display: flex; flex: 1; flex-direction: column; }
.panel :global(footer) { align-items: center; margin-top: auto; }
.which { margin: 0 auto 0 0; font-size: 0.9rem; }

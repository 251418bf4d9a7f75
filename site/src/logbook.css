/* The table would give each column 120 pixels, and scroll. */
@variant phone {
  .logbook :global(table) { min-width: 0; table-layout: auto; font-size: 0.8rem; }
  .logbook :global(:is(th, td)) { padding-inline: 0.2rem; text-align: center; }
  .logbook :global(th) { padding-block: 0.3rem; vertical-align: top; }
  .logbook :global(:is(th, th *)) { white-space: normal; }

  /* The arrow that shows the order goes under its heading. */
  .logbook :global(th button) { flex-direction: column; gap: 0; height: auto; min-height: 0; margin: 0; padding: 0; text-align: center; }
}

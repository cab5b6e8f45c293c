/* Without their icons, the buttons fit on one row of a phone. */
@media (max-width: 640px) {
  .row { gap: 0.3rem; }
  .row > :global(button) { padding-inline: 0.5rem; }
  .row > button > :global(svg) { display: none; }
}

/* On a phone these keep to one row, to leave room for the insights, and Undo's label gives way. */
@media (width < 52rem) {
  .tools { flex-wrap: nowrap; gap: 0.15rem; max-width: 100% }
  .tools > :global(button:not(.undo)) { flex: none }
  .undo { flex: 0 1 auto; min-width: 0; padding-inline: 0.4rem }
  .undo span { overflow: hidden; text-overflow: ellipsis; white-space: nowrap }
}

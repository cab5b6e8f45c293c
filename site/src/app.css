/* On a short, wide screen such as a projector's, the page narrows so that the whole stage shows. */
main { background: none; display: grid; grid-template-columns: minmax(0, 1fr); gap: 1rem; max-width: clamp(68rem, 165vh, 100rem); margin-inline: auto; padding: 0.9rem 1.25rem 3rem; }
header { display: flex; flex-wrap: wrap; align-items: center; justify-content: space-between; gap: 0.75rem; }
h1 { margin: 0; color: var(--gold); font-size: 1.8rem; line-height: 1.1; }
hgroup p { margin: 0; }

.theater { display: grid; grid-template: "stage claims" auto "stage rack" 1fr / minmax(0, 1fr) 21rem; align-items: start; gap: 1rem 1.25rem; }

@media (max-width: 960px) {
  main { padding-inline: 0.6rem; }
  .theater { grid-template: "claims" "stage" "rack" / minmax(0, 1fr); }
}

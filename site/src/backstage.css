.backstage { display: grid; grid-template-columns: minmax(0, 2fr) minmax(0, 3fr); gap: 2rem; margin-top: 1.5rem; }
h2 { margin: 0; color: var(--gold); font-family: var(--font-heading); font-size: 1.35rem; }
p { margin: 0.1rem 0 0.6rem; color: #cdb9a2; }
.method { max-width: 44rem; margin-top: 1rem; }
.rows { padding-inline: 0.75rem; border-radius: 8px; background: var(--background); max-height: 34rem; }
.tricks { white-space: normal; }

@media (max-width: 960px) {
  .backstage { grid-template-columns: minmax(0, 1fr); }
}

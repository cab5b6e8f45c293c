@import "stet/look";

@palette { color: #e9b44c; gray: warm }

:root {
  --font-heading: "Iowan Old Style", "Palatino Linotype", Georgia, "Liberation Serif", serif;
  --font-sans: -apple-system, "Segoe UI", Roboto, Arial, sans-serif;
  --night: #1b1216;
  --gold: #e9b44c;
  --paper: #fbf4e2;
  --ink: #2a211c;
  --faded-ink: #6b5d50;
  --truth: #17707a;
  --lie: #c2322c;
}

body { background: var(--night); }

/* A large screen is likely to be read from the back of a classroom. */
@media (min-width: 1700px) and (min-height: 900px) {
  :root { font-size: 125%; }
}

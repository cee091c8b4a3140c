@import "stet/look";

/* The colors are a monastery's: maroon cloth, saffron, and paper ruled in red. */
@palette { color: #8a2432; gray: warm }

:root {
  --font-heading: "Iowan Old Style", "Palatino Linotype", Palatino, Georgia, "Liberation Serif", serif;
  --font-tibetan: "Noto Serif Tibetan", Jomolhari, Kokonor, Kailasa, "Microsoft Himalaya",
    "Noto Sans Tibetan", "Tibetan Machine Uni";
  --font-size: 15px;
  --cloth: light-dark(#651a26, #3f1219);
  --gold: light-dark(#c98a12, #e0ac45);
  --desk: light-dark(#f6f0e4, #191412);
  --paper: light-dark(#fffcf3, #262019);
  --paper-edge: light-dark(#e0d2b4, #453a2c);
  --rule: light-dark(#c2574a, #a5544a);

  /* This is the height of one copy's row on the leaf. */
  --row: 2.15rem;
}

html,
body {
  background: var(--desk);
}

h2,
h3 {
  font-family: var(--font-heading);
}

/* No reading is red or green, which would look like a verdict. */
[data-hue="1"] { --ink: light-dark(#24478f, #a9c4ff) }
[data-hue="2"] { --ink: light-dark(#8a4b00, #f3c078) }
[data-hue="3"] { --ink: light-dark(#6b3190, #dab0f7) }
[data-hue="4"] { --ink: light-dark(#08626b, #82d7df) }
[data-hue="5"] { --ink: light-dark(#912a68, #f7a9d6) }
[data-hue="6"] { --ink: light-dark(#4c5560, #c6ced8) }
[data-hue] { --tint: color-mix(in oklab, var(--ink) 13%, var(--paper)) }

.masthead {
  display: flex;
  flex-wrap: wrap;
  align-items: center;
  gap: 0.5rem 1.5rem;
  padding: 0.8rem max(1rem, (100% - 76rem) / 2);
  border-bottom: 3px solid var(--gold);
  background: var(--cloth);
  color: #fff6e3;
}

.masthead hgroup {
  flex: 1 1 12rem;
  min-width: 0;
}

.masthead hgroup p {
  margin: 0;
  color: #f0c874;
  font-size: 0.72rem;
  letter-spacing: 0.13em;
  text-transform: uppercase;
}

.masthead h1 {
  margin: 0;
  font-size: 1.55rem;
  overflow-wrap: anywhere;
}

.masthead [role="tablist"] {
  gap: 0;
  border: none;
  box-shadow: none;
}

.masthead [role="tab"] {
  padding: 0.4rem clamp(0.5rem, 2.2vw, 0.85rem);
  border: none;
  border-radius: 999px;
  box-shadow: none;
  color: inherit;
}

.masthead [role="tab"]:hover {
  background: #ffffff22;
}

.masthead [role="tab"][aria-selected="true"] {
  background: #f0c874;
  color: #4a1019;
}

.masthead :focus-visible {
  outline-color: #fff6e3;
}

.tools {
  display: flex;
  align-items: center;
  gap: 0.15rem;
}

.tools .segmented {
  margin-right: 0.5rem;
}

.tools .ghost {
  color: inherit;
}

.tools .ghost:hover {
  background: #ffffff22;
}

main {
  max-width: 78rem;
  margin-inline: auto;
  padding: 1.1rem 1rem 3rem;
}

/* A whole screen takes the focus when its button goes, and a ring around it would only distract. */
main > [role="tabpanel"] {
  outline: none;
}

main > .alert {
  margin-bottom: 1rem;
}

.leaf {
  border: 1px solid var(--paper-edge);
  border-radius: 4px;
  background: var(--paper);
  box-shadow: 0 3px 0 -1px var(--paper), 0 4px 0 -1px var(--paper-edge), 0 8px 16px -8px #3a200a40;
}

.tabular {
  padding: 0.9rem 1.1rem;
}

.tabular :is(table, thead, tbody, tr, th, td) {
  background: var(--paper);
}

/* A row is a card on a phone, where a long cell gets a line to itself. */
.tabular .long {
  flex-basis: 100%;
}

.words {
  font-family: var(--font-heading);
  font-size: 1.15em;
}

.words:lang(bo) {
  font-family: var(--font-tibetan), var(--font-heading);
  font-size: 1.35em;
  font-weight: 400;
}

.lost {
  color: var(--muted-foreground);
}

.lost,
.omitted {
  font-family: var(--font-heading);
  font-weight: 400;
}

.siglum {
  font-family: var(--font-heading);
  font-weight: 700;
  text-decoration: none;
}

@media print {
  html,
  body,
  .masthead {
    background: none;
    color: black;
  }

  .masthead :is(hgroup p, [role="tablist"], .tools) {
    display: none;
  }

  .leaf {
    box-shadow: none;
  }
}

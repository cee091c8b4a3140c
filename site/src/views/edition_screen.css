.edition {
  max-width: 64rem;
  margin-inline: auto;
}

.toolbar select {
  width: auto;
  max-width: 100%;
}

.caption {
  flex: 1 1 12rem;
  margin: 0;
}

.copies {
  display: flex;
  flex-wrap: wrap;
  gap: 0 1.2rem;
  margin: 0.9rem 0;
  font-family: var(--font-heading);
}

.copies b,
.mark,
.notes li::marker {
  color: var(--primary-text);
}

.sheet {
  margin-bottom: 1.4rem;
  padding-inline: clamp(0.4rem, 4vw, 3rem);
}

/* A Tibetan leaf is ruled with two red lines at each side. */
.text,
.notes {
  margin: 0;
  padding: 1.2rem clamp(0.7rem, 2.5vw, 1.8rem);
  border-inline: 4px double var(--rule);
}

.text {
  max-width: none;
  font-size: clamp(1rem, 2.5vw, 1.15rem);
  line-height: 2.15;
  overflow-wrap: anywhere;
  white-space: pre-wrap;
}

.mark {
  text-decoration: none;
  padding: 0 0.15em;
  font-size: 0.7rem;
  font-weight: 700;
  line-height: 1;
  vertical-align: 0.9em;
}

.edge {
  padding-inline: 0.15em;
  color: var(--primary-text);
  font: 700 0.85rem var(--font-heading);
  white-space: nowrap;
}

.lemma {
  text-decoration: underline dotted var(--rule);
  text-underline-offset: 0.4em;
}

.departs,
.gap {
  border-radius: 3px;
  background: color-mix(in oklab, var(--gold) 24%, transparent);
}

.gap {
  padding-inline: 0.25em;
  font-size: 0.85em;
}

.notes {
  display: grid;
  grid-template-columns: repeat(auto-fill, minmax(min(20rem, 100%), 1fr));
  gap: 0.55rem 1.5rem;
  border-top: 1px solid var(--paper-edge);
  font-size: 0.92rem;
}

.notes li {
  margin: 0 0 0 2.2rem;
  overflow-wrap: anywhere;
  break-inside: avoid;
}

.notes .loss {
  list-style: "⌈ ⌉  ";
}

.notes p {
  margin: 0;
}

.remark {
  color: var(--muted-foreground);
  font-size: 0.85rem;
}

@media print {
  .toolbar :is(select, button) {
    display: none;
  }
}

.desk {
  display: grid;
  grid-template-columns: minmax(0, 1fr);
  align-items: start;
  gap: 2rem 3rem;
}

@media (min-width: 52rem) {
  .desk {
    grid-template-columns: minmax(0, 1fr) 17rem;
  }
}

ul {
  display: grid;
  grid-template-columns: minmax(0, 1fr);
  gap: 0.7rem;
  margin: 0;
  padding: 0;
  outline: none;
  list-style: none;
}

li {
  display: flex;
  align-items: center;
  margin: 0;
  padding-right: 0.5rem;
}

.letter {
  display: grid;
  flex: none;
  align-self: stretch;
  place-items: center;
  width: 3.2rem;
  border-right: 4px double var(--rule);
  color: var(--primary-text);
  font: 700 1.3rem var(--font-heading);
}

.about {
  flex: 1;
  min-width: 0;
  padding: 0.5rem 0.9rem;
}

h2,
h3,
p {
  margin: 0;
}

h3 {
  font-size: 1.1rem;
  overflow-wrap: anywhere;
}

h3 small {
  margin-left: 0.4rem;
  color: var(--muted-foreground);
  font: 0.8rem var(--font-sans);
}

.about p {
  overflow-x: clip;
  color: var(--muted-foreground);
  text-overflow: ellipsis;
  white-space: nowrap;
}

.adding {
  display: grid;
  justify-items: center;
  gap: 0.7rem;
  padding: 1.2rem;
  border: 1.5px dashed var(--input);
  border-radius: 8px;
  text-align: center;
}

aside {
  --gap: 0.6rem;
}

aside h2 {
  font-size: 1.3rem;
}

aside h2:not(:first-child) {
  margin-top: 1.2rem;
}

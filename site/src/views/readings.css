.readings {
  display: grid;
  grid-template-columns: minmax(0, 1fr);
  gap: 0.65rem;
}

h3 {
  margin: 0;
  font-size: 1.15rem;
}

ol {
  display: grid;
  grid-template-columns: minmax(0, 1fr);
  gap: 0.6rem;
  margin: 0;
  padding: 0;
  list-style: none;
}

.candidate {
  display: flex;
  flex-wrap: wrap;
  align-items: center;
  gap: 0.4rem 1rem;
  margin: 0;
  padding: 0.65rem 0.9rem;
  border: 1px solid var(--paper-edge);
  border-radius: 8px;
  background: var(--paper);
}

.candidate[data-standing="printed"] {
  border-color: var(--ink);
  background: var(--tint);
}

.absent {
  max-width: none;
  margin: 0;
  padding: 0.45rem 0.9rem;
  border: 1px dashed var(--input);
  border-radius: 8px;
  color: var(--muted-foreground);
}

.what {
  display: flex;
  flex: 1 1 12rem;
  flex-wrap: wrap;
  align-items: baseline;
  gap: 0 0.9rem;
  min-width: 0;
}

.reading {
  max-height: 12rem;
  overflow: hidden auto;
  color: var(--ink);
  font-size: 1.45rem;
  font-weight: 600;
  line-height: 1.6;
  overflow-wrap: anywhere;
}

.wylie {
  color: var(--ink);
  font-family: var(--font-heading);
  font-style: italic;
}

.buttons {
  display: flex;
  flex-wrap: wrap;
  align-items: center;
  gap: 0.5rem;
}

.joined,
.choices {
  max-width: 100%;
  color: var(--muted-foreground);
  font-size: 0.88rem;
  overflow-wrap: anywhere;
}

.choices {
  display: flex;
  flex-wrap: wrap;
  align-items: baseline;
  gap: 0.3rem;
}

.choose {
  border-color: var(--ink);
  background: var(--ink);
  color: var(--paper);
}

.choose:hover {
  background: color-mix(in oklab, var(--ink) 85%, var(--paper));
}

.offer {
  display: flex;
  flex-basis: 100%;
  flex-wrap: wrap;
  align-items: center;
  gap: 0.3rem 0.8rem;
  padding: 0.45rem 0.9rem;
  border-radius: 8px;
  background: color-mix(in oklab, var(--gold) 20%, var(--paper));
  overflow-wrap: anywhere;
}

.offer > span {
  flex: 1 1 16rem;
}

.last .offer {
  margin-top: 0.3rem;
}

.after {
  display: flex;
  flex-wrap: wrap;
  align-items: end;
  gap: 0.6rem;
}

.after label {
  flex: 1 1 18rem;
}

textarea {
  min-height: 0;
  background: var(--paper);
}

.advice {
  flex-basis: 100%;
  margin: -0.3rem 0 0;
  color: var(--muted-foreground);
  font-size: 0.88rem;
}

.candidate:has(kbd) .advice {
  padding-left: 2.35rem;
}

.last {
  display: flex;
  flex-wrap: wrap;
  align-items: baseline;
  gap: 0.2rem 1.5rem;
  margin-top: 1rem;
  padding-top: 0.7rem;
  border-top: 1px solid var(--paper-edge);
  font-size: 0.9rem;
}

.last p {
  display: flex;
  flex-wrap: wrap;
  align-items: baseline;
  gap: 0 0.45rem;
  margin: 0;
}

.brief {
  max-width: 14rem;
  overflow-x: clip;
  text-overflow: ellipsis;
  white-space: nowrap;
}

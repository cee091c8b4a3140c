.queue {
  display: grid;
  grid-template-columns: minmax(0, 1fr);
  gap: 1.1rem;
}

.guidance {
  display: flex;
  flex-wrap: wrap;
  align-items: center;
  gap: 0.3rem 0.8rem;
  max-width: none;
  margin: 0;
  padding: 0.6rem 0.9rem;
  border-radius: 8px;
  background: color-mix(in oklab, var(--gold) 20%, var(--paper));
}

.guidance > :first-child {
  flex: 1 1 18rem;
}

.guidance .link {
  text-align: start;
  white-space: normal;
}

.stepper {
  display: flex;
  flex-wrap: wrap;
  align-items: center;
  gap: 0.25rem 0.75rem;
}

.stepper h2 {
  min-width: 7.5rem;
  margin: 0;
  font-size: 1.3rem;
}

.stepper small,
.tally {
  margin: 0;
  color: var(--muted-foreground);
  font-weight: 400;
}

.steps {
  display: flex;
}

.beads {
  display: flex;
  flex: 1 1 18rem;
  flex-wrap: wrap;
}

/* Each bead carries its own length of the string. */
.bead {
  display: grid;
  place-items: center;
  width: 1.6rem;
  height: 1.6rem;
  background: linear-gradient(var(--rule), var(--rule)) center / 100% 1.5px no-repeat;
}

.bead::before {
  content: "";
  width: 1rem;
  height: 1rem;
  border: 1.5px solid var(--rule);
  border-radius: 50%;
  background: var(--paper);
}

.bead[data-state="chosen"]::before {
  border-color: var(--primary-text);
  background: var(--primary-text);
}

.bead[data-state="spelling"]::before {
  border-color: var(--gold);
  background: linear-gradient(var(--paper) 50%, var(--gold) 50%);
}

.bead[aria-current]::before {
  outline: 2.5px solid var(--gold);
  outline-offset: 2px;
}

.question {
  outline: none;
}

.so-far h3 {
  margin: 0 0 0.65rem;
  font-size: 1.15rem;
}

.so-far .leaf {
  padding: 0.6rem 0.9rem;
}

.so-far p {
  margin: 0.25rem 0;
  font-size: 0.88rem;
}

@media (min-width: 58rem) {
  .queue {
    grid-template-columns: minmax(0, 1fr) 27rem;
    column-gap: 1.75rem;
  }

  .guidance,
  .stepper,
  .queue > :global(.folio) {
    grid-column: 1 / -1;
  }
}

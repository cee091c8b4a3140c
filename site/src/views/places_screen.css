.all-readings {
  display: flex;
  flex-wrap: wrap;
  align-items: baseline;
  gap: 0 1.1rem;
  white-space: normal;
}

[data-standing="printed"] .reading {
  color: var(--primary-text);
  font-weight: 700;
}

[data-standing="rejected"] .reading {
  text-decoration: line-through 1px var(--rule);
}

.remark {
  color: var(--muted-foreground);
  white-space: normal;
}

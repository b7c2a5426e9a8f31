.ranking { columns: 13rem; column-gap: 0.75rem; margin: 0.5rem 0 0; padding: 0; list-style: none }
li { margin: 0; padding-bottom: 2px; break-inside: avoid }

/* The tint behind a row is a bar, whose length is the share of atoms in common. */
button {
  --bar: color-mix(in srgb, var(--tone, var(--rod)) 17%, transparent);
  display: flex;
  align-items: center;
  gap: 0.4rem;
  width: 100%;
  height: 1.5rem;
  min-height: 0;
  padding: 0 0.5rem;
  border-radius: 0.35rem;
  background: linear-gradient(to right, var(--bar) var(--share), transparent var(--share));
  font-size: 0.82rem;
}

button:hover { box-shadow: inset 0 0 0 1px var(--rod) }
button[aria-pressed="true"] { box-shadow: inset 0 0 0 2px var(--tone, var(--rod)) }
.exact { --tone: var(--good) }
.near { --tone: var(--near) }

b { width: 1.1em; text-align: center }
.note { margin-left: auto; color: var(--tone, var(--muted-foreground)); font-size: 0.75rem; white-space: nowrap }
.exact .note, .near .note { font-weight: 700 }

@media (pointer: coarse) {
  button { height: 2rem }
}

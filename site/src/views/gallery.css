.gallery { display: grid; grid-template-columns: repeat(auto-fill, minmax(15rem, 1fr)); gap: 1rem }

.specimen { display: flex; flex-direction: column; gap: 0.5rem; padding: 1rem }
.specimen header { display: flex; align-items: center; gap: 0.75rem }
.specimen h2 { font-size: 1.2rem; line-height: 1.2 }
.specimen p { margin: 0; font-size: 0.875rem }
.picture { --picture-height: 13rem }
.specimen footer { display: flex; flex-wrap: wrap; align-items: center; gap: 0.5rem; margin-top: auto; padding-top: 0.25rem; font-size: 0.8rem }
.specimen footer button { margin-left: auto }

.letter {
  display: grid;
  place-items: center;
  flex: none;
  width: 2.75rem;
  height: 2.75rem;
  border-radius: 0.6rem;
  background: color-mix(in oklab, var(--family) 16%, var(--card));
  color: var(--family);
  font: 700 1.5rem var(--font-heading);
}

.greasy { --family: light-dark(#a8520a, #f5a85f) }
.aromatic { --family: light-dark(#7a3fb5, #c9a2f5) }
.polar { --family: light-dark(#0b7468, #5fd3c3) }
.acidic { --family: light-dark(#bb2f2a, #ff958c) }
.basic { --family: light-dark(#2458c4, #8fb4ff) }
.special { --family: light-dark(#6d6410, #dccf62) }

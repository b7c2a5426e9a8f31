.mix-ups { display: grid; grid-template-columns: repeat(auto-fill, minmax(min(21rem, 100%), 1fr)); gap: 1rem }
.mix-up, .none { display: flex; flex-direction: column; gap: 0.75rem; padding: 1rem }
.none { --picture-height: 15rem; max-width: 36rem; margin-inline: auto; padding: 1.5rem; text-align: center }
h2 { font-size: 1.15rem }

footer { display: flex; flex-wrap: wrap; align-items: center; gap: 0.5rem; margin-top: auto; font-size: 0.85rem }
footer button { margin-left: auto }

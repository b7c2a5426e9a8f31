.lore { align-self: center; padding: 0.6rem 1rem; border-radius: 0.7rem; background: var(--paper); font-size: 0.95rem }

.nearest { flex: 1 1 17rem }
h3 { font-size: 0.95rem }

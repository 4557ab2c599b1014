img { align-self: start; max-width: 100%; max-height: 18rem; border: 1px solid var(--border); border-radius: var(--radius) }
a { overflow-wrap: anywhere }

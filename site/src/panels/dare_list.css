.listing { display: grid; flex: 1; grid-template-columns: 1fr auto; gap: 0 1rem; padding-block: 0.2rem; line-height: 1.25 }
.listing b { font-weight: 500 }
.listing small { grid-column: 1 / 3; color: var(--faded); font-size: 0.78rem; white-space: normal }
.score { color: var(--faded); font-variant-numeric: tabular-nums }
.score.won { color: #f0bd62 }

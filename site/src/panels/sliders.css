.slider { display: grid; grid-template-columns: 1fr auto; margin-top: 0.3rem; line-height: 1.2 }
.slider:has(:disabled) { opacity: 0.5 }
.slider input { grid-area: 2 / 1 / 3 / 3; width: 100%; height: 1.4rem; min-height: 0; margin: 0 }
.reading { color: var(--faded); font-variant-numeric: tabular-nums }

.heading { position: relative }
.heading .note { position: absolute; inset: 0.25rem 0 auto auto; margin: 0; color: #f0bd62 }

@media (pointer: coarse) {
  .slider input { height: 2.25rem }
}

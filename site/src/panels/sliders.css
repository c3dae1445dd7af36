.slider {
  display: grid;
  grid-template-columns: 4.6rem minmax(0, 1fr) 6.2rem;
  align-items: center;
  gap: 0.5rem;
  min-height: 2.1rem;
}

.slider:has(:disabled) { opacity: 0.5 }
.slider input { width: 100%; margin: 0 }
.reading { color: var(--faded); font-variant-numeric: tabular-nums; text-align: end; white-space: nowrap }

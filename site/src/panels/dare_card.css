/* The figures keep their room as they change, so that the sliders below never shift under a hand. */
.dare {
  display: grid;
  grid-template-columns: 1fr 6.3rem;
  gap: 0.2rem 0.25rem;
  padding: 0.5rem 0.7rem 0.6rem;
  border: 1px solid var(--rule);
  border-radius: 6px;
  background: #12242a;
  color: var(--faded);
  font-size: 0.8rem;
  font-variant-numeric: tabular-nums;
  line-height: 1.25;
}

.dare > :not(.aim, .figure) { grid-column: 1 / 3 }
.dare header, .dare footer, .choices { display: flex; align-items: baseline; justify-content: space-between; gap: 0.5rem }
.dare h2, .dare p { margin: 0; padding: 0; border: 0; white-space: nowrap }
.dare h2, .dare b { color: var(--cream) }
.dare b { font-weight: 600 }
.dare .aim { color: var(--cream); white-space: normal }
.dare progress { width: 100%; height: 0.25rem; margin-bottom: 0.1rem }
.dare .tally b { color: #f0bd62; font-size: 1.15rem; line-height: 1 }
.figure { text-align: end }
.standing, .dare .figure b { color: #ffab91 }
.running .standing, .dare .met b { color: #8fe6b8 }
.choices { margin-top: 0.2rem }
.choices button { flex: 1 }

.hoop { display: flex; flex: 1; align-items: center; justify-content: space-between; line-height: 1.25 }
.hoop label { display: flex; align-items: center; gap: 0.6rem }
.hoop small { display: block; color: var(--faded); font-size: 0.78rem; font-weight: 400 }

/* Each checkbox is a little hoop, which is dim while she isn't using it. */
.hoop input {
  appearance: none;
  width: 1.35rem;
  height: 1.35rem;
  margin: 0;
  border: 2px dashed var(--hoop);
  border-radius: 50%;
  background: none;
  opacity: 0.55;
  cursor: pointer;
}

.hoop input:checked { border-style: solid; border-width: 4px; opacity: 1 }
.hoop input:not(:checked) + .name { color: var(--faded) }

.figures { font-variant-numeric: tabular-nums; text-align: end; white-space: nowrap }
.climbing { color: #8fe6b8 }
.sinking { color: #ffab91 }
.name b { font-weight: 500 }
.hoop input::before, .hoop input::after { content: none }

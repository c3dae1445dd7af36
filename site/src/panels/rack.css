/* A hoop's row. It keeps its height: its words never wrap, and its button takes none of their room. */
.hoop { display: flex; flex: 1; align-items: center; justify-content: space-between; line-height: 1.25; container-type: inline-size }
.hoop small { display: block; color: var(--faded); font-size: 0.78rem; font-weight: 400 }

/* The label holds the ring and the name. It reaches under the button, where a near miss or a double
   click would untick the hoop, so then only the ring takes a click. */
.hoop label { display: flex; align-items: center; gap: 0.6rem; min-width: 0 }
.hoop label:has(+ .figures button, + .picked-up) { pointer-events: none }

/* The ring is the checkbox, drawn as a little hoop. It's dim while she isn't using that hoop. */
.hoop input {
  appearance: none;
  flex: none;
  width: 1.35rem;
  height: 1.35rem;
  margin: 0;
  border: 2px dashed var(--hoop);
  border-radius: 50%;
  background: none;
  opacity: 0.55;
  cursor: pointer;
  pointer-events: auto;
}

.hoop input:checked { border-style: solid; border-width: 4px; opacity: 1 }
.hoop input::before, .hoop input::after { content: none }

/* The name, with the hoop's size beneath it. */
.hoop .name { min-width: 0 }
.hoop input:not(:checked) + .name { color: var(--faded) }
.hoop .name b { font-weight: 500 }
.hoop .name small { overflow: hidden; text-overflow: ellipsis; white-space: nowrap }

/* The figures are its count and its height, and the Pick up button hangs off their left side. */
.figures { position: relative; font-variant-numeric: tabular-nums; text-align: end; white-space: nowrap }
.climbing { color: #8fe6b8 }
.sinking { color: #ffab91 }
.hoop button { position: absolute; inset: 0 calc(100% + 0.5rem) 0 auto; height: auto; min-height: 0; padding: 0 0.5rem }

/* As a row narrows, its size first gives way to the button. */
@container (max-width: 16.5rem) {
  .hoop label:has(+ .figures button) small { visibility: hidden }
}

/* Then it would run into the longest words for the hoop's height. */
@container (max-width: 14rem) {
  .hoop label:has(+ .figures) small { visibility: hidden }
}

/* Last, the gaps close up, and the button takes two lines. */
@container (max-width: 13.5rem) {
  .hoop label { gap: 0.3rem }
  .hoop button { right: calc(100% + 0.25rem); width: min-content; padding: 0 0.3rem; line-height: 1.1; white-space: normal }
}

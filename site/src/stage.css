.stage { position: relative; flex: 1; min-height: 0 }

.stage canvas {
  position: absolute;
  width: 100%;
  height: 100%;
  cursor: grab;
  touch-action: none;
  user-select: none;
}

.stage canvas.dragging { cursor: grabbing }

.remark {
  position: absolute;
  inset: 0.9rem 1rem auto;
  margin: 0;
  color: var(--cream);
  font: italic 1.25rem/1.25 var(--font-heading);
  text-align: center;
  text-shadow: 0 1px 6px #081418;
  pointer-events: none;
}

.remark::before { content: "“" }
.remark::after { content: "”" }

/* A hand goes round at a good size and tempo, until the player has tried it. */
.cue {
  position: absolute;
  top: 58%;
  left: max(1rem, 50% - 16rem);
  display: grid;
  place-items: center;
  width: 5rem;
  height: 5rem;
  border: 1.5px dashed rgb(251 239 217 / 0.5);
  border-radius: 50%;
  color: var(--cream);
  font: italic 1rem var(--font-heading);
  pointer-events: none;
}

.cue span {
  position: absolute;
  margin: 1.3rem 0 0 0.3rem;
  font-size: 1.4rem;
  transform: translateX(2.5rem);
}

@media (prefers-reduced-motion: no-preference) {
  .cue span { animation: circle 0.77s linear infinite }
}

@media (max-width: 44rem) {
  .remark { font-size: 1.1rem }
}

/* In a low window there's no room over her head, so her remark gets a strip of its own. */
@media (max-height: 36rem) {
  .stage canvas { top: 2.75rem; height: calc(100% - 2.75rem) }

  .remark { inset: 0.25rem 0.5rem auto; font-size: 1rem; line-height: 1.15 }
}

/* In a dare, even two lines keep clear of her raised hand. */
@media (max-width: 44rem) {
  .daring .remark { inset: 0.25rem 0.5rem auto; font-size: 1rem; line-height: 1.15 }
}

@keyframes circle {
  from { transform: rotate(0turn) translateX(2.5rem) rotate(0turn) }
  to { transform: rotate(1turn) translateX(2.5rem) rotate(-1turn) }
}

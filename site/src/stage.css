.stage { position: relative; height: 100% }

.stage canvas {
  display: block;
  width: 100%;
  height: 100%;
  cursor: grab;
  touch-action: none;
  user-select: none;
}

.stage canvas.dragging { cursor: grabbing }

.remark {
  position: absolute;
  inset: 0.9rem 1rem auto;
  margin: 0;
  color: var(--cream);
  font: italic 1.25rem/1.25 var(--font-heading);
  text-align: center;
  text-shadow: 0 1px 6px #081418;
  pointer-events: none;
}

.remark::before { content: "“" }
.remark::after { content: "”" }

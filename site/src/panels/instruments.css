section { display: flex; flex: 1; flex-direction: column }
section + section { flex-grow: 1.2 }

/* A canvas is taken out of the flow, so that its own size can't hold its plate open. */
.plate { position: relative; flex: 1; min-height: 9rem }
.plate canvas { position: absolute; width: 100%; height: 100% }
.above canvas { border-radius: 6px; background: #12242a }

@media (max-width: 68rem) {
  .plate { flex: none; height: 15rem }
}

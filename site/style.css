@import "stet/look";

@palette { color: #e9b04a; gray: cool }

:root {
  --font-heading: "Iowan Old Style", "Palatino Linotype", Palatino, Georgia, "Liberation Serif", serif;
  --font-size: 14px;
  --cream: #fbefd9;
  --wall: #0d1b20;
  --rule: #24393f;
  --faded: #9db3b5;
}

body { margin: 0; background: var(--wall) }

/* The stage fills the window, with what to watch on its left and what to change on its right. */
.studio {
  display: grid;
  grid-template:
    "title theater controls" auto
    "instruments theater controls" 1fr
    "footer footer footer" auto
    / minmax(15rem, 21%) minmax(0, 1fr) minmax(20rem, 23%);
  color: var(--cream);
  background: var(--wall);
  --border: var(--rule);
}

.studio > header { grid-area: title; padding: 1.25rem 1.25rem 0 }
.theater { grid-area: theater; position: relative; display: flex; flex-direction: column; height: 100dvh }
.controls { grid-area: controls }
.instruments { grid-area: instruments }

.studio > footer {
  grid-area: footer;
  display: grid;
  grid-template-columns: repeat(auto-fit, minmax(min(30rem, 100%), 1fr));
  align-items: start;
  gap: 2rem 3rem;
  padding: 2rem 1.25rem 3rem;
  border-top: 1px solid var(--rule);
}

.controls, .instruments {
  display: flex;
  flex-direction: column;
  gap: 1.25rem;
  padding: 1.25rem;
}

h1 { margin: 0; font: 400 1.9rem/1.05 var(--font-heading) }
h1 em { display: block; color: #f0bd62 }
header p, .note { margin: 0.5rem 0 0; color: var(--faded); line-height: 1.4 }
.note { font-size: 0.8rem }
.secret p { max-width: 38rem; margin: 0.7rem 0 0; color: var(--faded); line-height: 1.5 }
.secret b { color: var(--cream); font-weight: 600 }

h2 {
  margin: 0 0 0.5rem;
  padding-bottom: 0.3rem;
  border-bottom: 1px solid var(--rule);
  font: 400 1.15rem/1.2 var(--font-heading);
}

.rack > li { padding-block: 0.2rem; border-color: var(--rule); background: #12242a }

.findings tr { --row-background: var(--wall) }
.findings th { background: var(--wall) }

.transport {
  position: absolute;
  inset: auto 0.5rem 1rem;
  display: flex;
  flex-wrap: wrap;
  justify-content: center;
  gap: 0.5rem;
  pointer-events: none;
}

.transport .primary { min-width: 9.5rem }
.transport > * { pointer-events: auto }
.transport .menus { display: flex; gap: 0.5rem }

@media (max-width: 68rem) {
  .studio {
    grid-template:
      "theater title" auto
      "theater controls" 1fr
      "instruments instruments" auto
      "footer footer" auto
      / minmax(0, 1fr) 20rem;
  }
}

@media (max-width: 68rem), (max-height: 36rem) {
  h1 em { display: inline }
  .instruments { display: grid; grid-template-columns: repeat(auto-fit, minmax(16rem, 1fr)) }
}

@media (max-width: 44rem) {
  .studio { grid-template: "title" "theater" "controls" "instruments" "footer" / minmax(0, 1fr) }

  /* This includes two rows of buttons, so the stage always leaves some of the window to scroll by. */
  .theater { height: min(40rem, 100vw + 14rem, 100dvh + 2rem) }

  /* A dare's card comes straight after the stage, so the buttons go above it. The stage keeps its
     size, by which a drag is measured. Scrolling to it shows the buttons too, if they fit. */
  .daring .theater { flex-direction: column-reverse }
  .daring .transport { padding-block: 0.375rem }
  .daring .stage { scroll-margin-top: clamp(0rem, 100dvh - 43rem, 8rem) }
}

@media (max-width: 44rem), (max-height: 36rem) {
  .studio > header { padding: 0.9rem 1.25rem }
  h1 { font-size: 1.6rem }

  /* The title gives its room to the dare's card, and is left to screen readers. */
  .daring > header { position: absolute; width: 1px; height: 1px; padding: 0; overflow: hidden; clip-path: inset(50%) }
  .daring .controls { padding-top: 0.75rem }

  .transport { position: static; padding: 0.75rem 1.25rem 0 }
  .transport > button { flex: 1 0 20% }
  .transport .primary { flex-basis: 40%; min-width: max-content }
  .transport .menus { flex: 1 0 50% }
  .transport .menus > button { flex: 1 }
  .transport > .primary, .transport .menus > button { padding-inline: 0.3rem; font-size: 0.875rem }
}

/* On a narrow phone, three buttons only fit in a row without their arrows. */
@media (max-width: 24rem) {
  .transport .menus svg { display: none }
}

/* In a low window, such as a phone held sideways, the stage needs all the height. So the buttons
   move beside it, and that column is also what the page is scrolled by. */
@media (min-width: 30rem) and (max-height: 36rem) {
  .studio {
    grid-template:
      "stage title" auto
      "stage transport" auto
      "stage controls" 1fr
      "instruments instruments" auto
      "footer footer" auto
      / minmax(0, 1fr) clamp(17rem, 40%, 20rem);
  }

  .theater { display: contents }
  .theater .stage { grid-area: stage; position: sticky; top: 0; height: 100dvh }
  .transport { grid-area: transport }
  .transport .menus { flex-basis: 100% }

  /* The stage stays put even past the controls, so what comes after them slides over it. */
  .instruments, .studio > footer { position: relative; background: var(--wall) }

  /* The dare's card stays beside her as the sliders scroll under it, and the focus keeps clear. */
  .controls .dare { position: sticky; top: 0; z-index: 1; margin-inline: -0.75rem }
  .dare ~ section * { scroll-margin-top: 11.5rem }
}

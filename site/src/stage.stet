// The stage, where she dances.
import browser

import ./draw/ink { fresh_sheet }
import ./draw/scene { draw_stage }
import ./studio

fn paint(canvas: HTMLCanvasElement) {
  loop {
    _ = await Window.next_frame()
    if fresh_sheet(canvas) is some(sheet) { draw_stage(sheet, studio.dance, studio.arms) }
  }
}

pub view Stage() {
  <div class="stage">
    <canvas
      role="img"
      aria-label="The dancer and her hoops"
      on.mount={await paint(element)}
    ></canvas>
  </div>
}

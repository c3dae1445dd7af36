// The stage, where she dances and the player drags her hips.
import browser
import icons { Icon }

import ./draw/ink { fresh_sheet }
import ./draw/scene { draw_stage, draw_trail, pixels_per_meter }
import ./plane { Point, point }
import ./remarks { remark_on }
import ./studio

// Her hips move this much of the way that the pointer does, so that a small loop is easy to draw.
const gearing = 0.55

// A press is only a drag once it has moved further than this.
const click_pixels = 5.0

const trail_frames = 36

// The pointer that has hold of her, with where it is and where it's been, in pixels.
data Drag { pointer: Int, at: Point, trail: List<Point> = [] }

// Where each pointer went down, until one of them becomes the drag.
var presses = Map<Int, Point>()
var drag: Drag? = none
var has_dragged = false

fn press(event: PointerEvent) {
  if event.button == 0 and @drag is none { @presses[event.id] = point(event.x, event.y) }
}

fn begin_drag(pointer: Int, at: Point) {
  @presses.clear()
  @drag = Drag { pointer, at }
  @has_dragged = true
  studio.take_hold()
}

fn move(event: PointerEvent) {
  at = point(event.x, event.y)
  if @presses.get(event.id) is some(start) and (at - start).length() > click_pixels {
    begin_drag(event.id, start)
  }

  if edit @drag is some(drag) and drag.pointer == event.id {
    studio.drag_by((at - drag.at) * gearing / pixels_per_meter(event.width, event.height))
    drag.at = at
  }
}

fn release(event: PointerEvent) {
  _ = @presses.swap_remove(event.id)
  if @drag?.pointer == event.id { end_drag() }
}

fn end_drag() {
  @drag = none
  studio.let_go()
}

// A button that's let go in another window is never reported.
task end_drag_on_leaving {
  loop {
    await Window.wait_for(["blur"])
    @presses.clear()
    end_drag()
  }
}

fn paint(canvas: HTMLCanvasElement) {
  loop {
    _ = await Window.next_frame()
    sheet = fresh_sheet(canvas) else continue
    draw_stage(sheet, studio.dance, studio.arms, studio.attempt?.dare.line())
    if edit @drag is some(drag) {
      drag.trail.push(drag.at)
      if drag.trail.size > trail_frames { _ = drag.trail.remove(0) }
      draw_trail(sheet.pen, drag.trail)
    }
  }
}

pub view Stage() {
  live remark = studio.aside else remark_on(studio.dance, studio.lesson, attempt: studio.attempt)
  var said = @remark

  // A hoop that's on the edge of slipping would make her stammer, so a remark has to last a moment.
  task speak {
    restart on @remark

    await sleep(200ms)
    @said = @remark
  }

  <div id="stage" class="stage" class.daring={studio.attempt is not none}>
    <canvas
      role="img"
      aria-label="The dancer and her hoops"
      class.dragging={@drag is not none}
      on.mount={await paint(element)}
      on.pointerdown={press(event)}
      on.pointermove={move(event)}
      on.pointerup={release(event)}
      on.pointercancel={release(event)}
    ></canvas>
    <p class="remark" role="status">{@said}</p>
    // The cue's circle would be too wide or too quick for some of the dares.
    if not @has_dragged and studio.attempt is none {
      <div class="cue" aria-hidden="true"><span><Icon name={icons.pointer}/></span>"drag"</div>
    }
  </div>
}

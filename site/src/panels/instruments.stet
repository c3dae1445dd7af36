// The two small drawings that show why the hoops do what they do.
import browser

import ../draw/above { draw_from_above }
import ../draw/heights { draw_heights }
import ../draw/ink { fresh_sheet }
import ../studio

type Instrument = above | heights

fn paint(canvas: HTMLCanvasElement, instrument: Instrument) {
  loop {
    _ = await Window.next_frame()
    sheet = fresh_sheet(canvas) else continue
    match instrument {
      :above => draw_from_above(sheet, studio.dance, studio.history)
      :heights => draw_heights(sheet, studio.dance, studio.history)
    }
  }
}

pub view Instruments() {
  <div class="instruments">
    <section>
      <h2>"From above"</h2>
      <div class="plate above">
        <canvas
          role="img"
          aria-label="Her hips and the hoops, from above"
          on.mount={await paint(element, :above)}
        ></canvas>
      </div>
      <p class="note">"The white line is her hips’ path. Each pin is her push on a hoop."</p>
    </section>
    <section>
      <h2>"Climbing and sinking"</h2>
      <div class="plate heights">
        <canvas
          role="img"
          aria-label="The hoops’ heights over the last ten seconds"
          on.mount={await paint(element, :heights)}
        ></canvas>
      </div>
      <p class="note">
        "Heights in cm, for ten seconds. A hoop that keeps up will climb where it has a bar, and sink elsewhere."
      </p>
    </section>
  </div>
}

// The sliders that change her loop and her outline.
import browser

import ../finger { Finger }
import ../gesture { narrowest, quickest, slowest, widest }
import ../outline { Outfit, highest_belt, lowest_belt }
import ../plane { Point, point }
import ../saved
import ../studio
import ../wording { belt_words, centimeters, coat_words, tempo_words }

pub view LoopPanel() {
  live width = studio.dance.width()
  live tempo = studio.dance.gesture.tempo
  live hoops = studio.dance.stack.hoops.map(hoop => hoop.kind)
  live least = saved.smallest_yet(@hoops)

  <section>
    <div class="heading">
      <h2>"Her loop"</h2>
      if @least is some(least) { <p class="note">"smallest yet: {centimeters(least)}"</p> }
    </div>
    <Slider
      label="Width"
      shown={centimeters(@width)}
      amount={@width}
      low={narrowest}
      high={widest}
      step={0.005}
      on.slide={studio.adjust_loop(value, @tempo)}
    />
    <Slider
      label="Tempo"
      shown={tempo_words(@tempo)}
      amount={@tempo}
      low={slowest}
      high={quickest}
      step={0.05}
      on.slide={studio.adjust_loop(@width, value)}
    />
  </section>
}

pub view Wardrobe() {
  live outfit = studio.dance.outfit

  <section>
    <h2>"Her outline"</h2>
    <Slider
      label="Coat"
      shown={coat_words(@outfit.coat)}
      amount={@outfit.coat}
      on.slide={studio.wear(Outfit { ..@outfit, coat: value })}
    />
    <Slider
      label="Belt"
      shown={belt_words(@outfit.belt)}
      amount={@outfit.belt}
      on.slide={studio.wear(Outfit { ..@outfit, belt: value })}
    />
    <Slider
      label="Belt height"
      shown={centimeters(@outfit.belt_height, places: 0)}
      amount={@outfit.belt_height}
      low={lowest_belt}
      high={highest_belt}
      step={0.01}
      is_disabled={@outfit.belt == 0.0}
      on.slide={studio.wear(Outfit { ..@outfit, belt_height: value })}
    />
  </section>
}

fn place_of(event: PointerEvent) -> Point { point(event.client_x, event.client_y) }

// The browser moves a slider as soon as a finger lands on it. So that value is held back, until the
// finger has tapped or slid sideways.
view Slider(
  label: Str,
  shown: Str,
  amount: F64,
  low: F64 = 0.0,
  high: F64 = 1.0,
  step: F64 = 0.05,
  is_disabled: Bool = false,
  on.slide: F64,
) {
  var finger: Finger? = none

  fn land(event: PointerEvent) {
    @finger = if event.touch or event.pen {
      Finger { id: event.id, from: place_of(event) }
    } else {
      none
    }
  }

  // A touch can't be canceled if it lands on a page that's still coasting.
  fn note_braking(handle: EventHandle) {
    if edit @finger is some(finger) {
      finger.is_braking = browser.event_of(handle)?.cancelable == false
    }
  }

  fn move(event: PointerEvent) {
    if @finger is some(finger) and finger.id == event.id and finger.is_sliding(place_of(event)) {
      obey()
    }
  }

  fn release(event: PointerEvent) {
    if @finger is some(finger) and finger.has_chosen(place_of(event)) { obey() }
    @finger = none
  }

  fn obey() {
    if @finger.take()?.wanted is some(wanted) { on.slide(wanted) }
  }

  <div class="slider">
    <span>{label}</span>
    <input
      type="range"
      aria-label={label}
      aria-valuetext={shown}
      min={low}
      max={high}
      step={step}
      disabled={is_disabled}
      value={amount}
      on.input={if edit @finger is some(finger) { finger.wanted = value } else { on.slide(value) }}
      on.pointerdown={land(event)}
      on.touchstart={note_braking(event.handle)}
      on.pointermove={move(event)}
      // An input follows each move, unless the finger is back at the value that the slider has.
      on.touchmove={if edit @finger is some(finger) { finger.wanted = none }}
      on.pointerup={release(event)}
      // A finger that scrolls has no pointerup, and can still cause inputs until it's lifted.
      on.touchend={@finger = none}
      on.touchcancel={@finger = none}
    />
    <span class="reading">{shown}</span>
  </div>
}

// The sliders that change her loop and her outline.
import ../gesture { narrowest, quickest, slowest, widest }
import ../outline { Outfit, highest_belt, lowest_belt }
import ../studio
import ../wording { belt_words, centimeters, coat_words, tempo_words }
import ./findings

pub view LoopPanel() {
  live width = studio.dance.width()
  live tempo = studio.dance.gesture.tempo
  live hoops = studio.dance.stack.hoops.map(hoop => hoop.kind)
  live least = findings.least(@hoops)

  <section>
    <div class="heading">
      <h2>"Her loop"</h2>
      if @least is some(least) { <p class="note">"smallest yet: {centimeters(least)}"</p> }
    </div>
    <Slider
      label="Width"
      shown={centimeters(@width)}
      amount={@width}
      low={narrowest}
      high={widest}
      step={0.005}
      on.slide={studio.adjust_loop(value, @tempo)}
    />
    <Slider
      label="Tempo"
      shown={tempo_words(@tempo)}
      amount={@tempo}
      low={slowest}
      high={quickest}
      step={0.05}
      on.slide={studio.adjust_loop(@width, value)}
    />
  </section>
}

pub view Wardrobe() {
  live outfit = studio.dance.outfit

  <section>
    <h2>"Her outline"</h2>
    <Slider
      label="Coat"
      shown={coat_words(@outfit.coat)}
      amount={@outfit.coat}
      on.slide={studio.wear(Outfit { ..@outfit, coat: value })}
    />
    <Slider
      label="Belt"
      shown={belt_words(@outfit.belt)}
      amount={@outfit.belt}
      on.slide={studio.wear(Outfit { ..@outfit, belt: value })}
    />
    <Slider
      label="Belt height"
      shown={centimeters(@outfit.belt_height, places: 0)}
      amount={@outfit.belt_height}
      low={lowest_belt}
      high={highest_belt}
      step={0.01}
      is_disabled={@outfit.belt == 0.0}
      on.slide={studio.wear(Outfit { ..@outfit, belt_height: value })}
    />
  </section>
}

view Slider(
  label: Str,
  shown: Str,
  amount: F64,
  low: F64 = 0.0,
  high: F64 = 1.0,
  step: F64 = 0.05,
  is_disabled: Bool = false,
  on.slide: F64,
) {
  <div class="slider">
    <span>{label}</span>
    <input
      type="range"
      aria-label={label}
      aria-valuetext={shown}
      min={low}
      max={high}
      step={step}
      disabled={is_disabled}
      value={amount}
      on.input={on.slide(value)}
    />
    <span class="reading">{shown}</span>
  </div>
}

// The buttons under the stage.
import icons { Icon }
import widgets/menus

import ../dares { Dare }
import ../lessons { Lesson }
import ../sound
import ../studio
import ./dare_list { DareList }

// She and the tally are then both in view. Scrolling to a stage that's stuck to the window would do
// nothing, so this starts from the top.
fn take_dare(dare: Dare) {
  studio.take_dare(dare)
  Window.scroll("html", 0, 0)
  Window.scroll_to("stage")
}

pub view Transport() {
  <div class="transport">
    <button
      class="primary"
      on.click={if studio.dance.is_shrinking() { studio.stop_shrinking() } else { studio.shrink() }}
    >
      if studio.dance.is_shrinking() { "Hold this size" } else { "Smaller each time" }
    </button>
    <div class="menus">
      <menus.Menu popup_label="Lessons">
        view label() { "Show me" <Icon name={icons.chevron_up}/> }
        for lesson in Lesson.all {
          <menus.MenuItem on.click={studio.show(lesson)}>{lesson.title}</menus.MenuItem>
        }
      </menus.Menu>
      <DareList on.choose={take_dare(value)}/>
    </div>
    <button
      class="icon"
      aria-label="Start over"
      data-tip="Start over"
      on.click={studio.start_over()}
    >
      <Icon name={icons.rotate_ccw}/>
    </button>
    <button
      class="icon"
      aria-label={if studio.is_paused { "Play" } else { "Pause" }}
      data-tip={if studio.is_paused { "Play" } else { "Pause" }}
      on.click={studio.toggle_pause()}
    >
      <Icon name={if studio.is_paused { icons.play } else { icons.pause }}/>
    </button>
    <button
      class="icon"
      aria-label="Slow motion"
      data-tip="Slow motion"
      aria-pressed={studio.is_slow_motion}
      on.click={studio.toggle_slow_motion()}
    >
      <Icon name={icons.snail}/>
    </button>
    <button
      class="icon"
      aria-label="Sound"
      data-tip="Sound"
      aria-pressed={sound.is_on}
      on.click={sound.toggle()}
    >
      <Icon name={if sound.is_on { icons.volume_2 } else { icons.volume_x }}/>
    </button>
  </div>
}

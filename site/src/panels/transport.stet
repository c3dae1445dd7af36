// The buttons under the stage.
import icons { Icon }

import ../studio

pub view Transport() {
  <div class="transport">
    <button
      class="primary"
      on.click={if studio.dance.is_shrinking() { studio.stop_shrinking() } else { studio.shrink() }}
    >
      if studio.dance.is_shrinking() { "Hold this size" } else { "Smaller each time" }
    </button>
    <button on.click={studio.start_over()}><Icon name={icons.rotate_ccw}/>"Start over"</button>
    <button
      class="icon"
      aria-label={if studio.is_paused { "Play" } else { "Pause" }}
      data-tip={if studio.is_paused { "Play" } else { "Pause" }}
      on.click={studio.toggle_pause()}
    >
      <Icon name={if studio.is_paused { icons.play } else { icons.pause }}/>
    </button>
    <button
      class="icon"
      aria-label="Slow motion"
      data-tip="Slow motion"
      aria-pressed={studio.is_slow_motion}
      on.click={studio.toggle_slow_motion()}
    >
      <Icon name={icons.snail}/>
    </button>
  </div>
}

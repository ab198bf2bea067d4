// The buttons along the bottom of the window. Those in a `data-repeats` count every press, even the
// second half of a double.
import icons { Icon }
import extra/zoomable/buttons
import ../camera { most_zoom }
import ../world

pub view Controls(on.log, on.about) {
  live pause_label = if world.sea.is_paused { "Resume" } else { "Pause" }

  <div class="controls">
    <div>
      <button data-repeats="" on.click={world.follow_another()}>
        <Icon name={icons.eye}/>"Follow a larva"
      </button>
      <button
        data-repeats=""
        disabled={not world.sea.can_release_larvae()}
        on.click={world.release_cloud()}
      >
        <Icon name={icons.sparkles}/>"More larvae"
      </button>
      <button
        data-repeats=""
        disabled={not world.sea.can_raise_stone()}
        on.click={world.raise_stone()}
      >
        <Icon name={icons.plus}/>"New stone"
      </button>
    </div>
    <div>
      <button on.click={on.log()}><Icon name={icons.book_open}/>"Stones"</button>
      <button
        class="icon"
        aria-label={@pause_label}
        data-tip={@pause_label}
        data-repeats=""
        on.click={world.toggle_pause()}
      >
        <Icon name={if world.sea.is_paused { icons.play } else { icons.pause }}/>
      </button>
      <button class="icon" aria-label="About" data-tip="About" on.click={on.about()}>
        <Icon name={icons.info}/>
      </button>
    </div>
  </div>
}

pub view ZoomButtons() {
  <div class="zoom" data-repeats="">
    <buttons.Buttons
      can_zoom_in={world.lens.wanted_zoom < most_zoom}
      can_zoom_out={world.lens.wanted_zoom > 1}
      on.zoom={world.zoom_by(F32(value))}
    />
  </div>
}

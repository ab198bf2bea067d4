// The title, a line on what's happening or what to try, and the key to the colors.
import ../sea/day
import ../sea/leaving { can_be_caught }
import ../sea/logbook
import ../sea/sea { Sea }
import ../stage
import ../world

pub view Heading() {
  <header class="heading" class.with-card={world.followed is not none}>
    <h1>"A Place to Stick"</h1>
    if stage.has_gpu == false {
      <p role="alert">"This page needs a browser that has WebGPU."</p>
    } else {
      <p class="caption">{caption(world.sea, world.has_dragged)}</p>
      <p class="key">"fresh and fussy" <span></span> "tired and desperate"</p>
    }
  </header>
}

fn caption(sea: Sea, has_dragged: Bool) -> Text {
  extent = sea.current.extent
  if sea.raft.stones.first_where(stone => can_be_caught(stone, extent)) is some(leaver) {
    aboard = sea.population.colonies[leaver.id].barnacles.size.with_noun("barnacle", "barnacles")
    return "{logbook.name(leaver.id)} is sailing on with {aboard}. Catch it to keep it."
  }

  if sea.is_paused { return "Paused. Resume to move the stones." }
  if day.is_hatching_time(sea.ticks) {
    return "At night, barnacles with a close neighbor release their young."
  }

  if not has_dragged { return "Drag a stone through a cloud of larvae." }
  "Tap any larva or barnacle to follow it."
}

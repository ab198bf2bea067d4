// The page: the sea fills the window, and a few words and controls float over it.
import widgets/tooltips { Tooltips }
import ./panels/about { About }
import ./panels/controls { Controls, ZoomButtons }
import ./panels/heading { Heading }
import ./panels/log { StoneLog }
import ./panels/story { Story }
import ./panels/tally { Tally }
import ./presses { GuardedMain }
import ./rules/population
import ./sea/sea
import ./sea/searching
import ./stage { Stage }
import ./world

// A new sea would wipe out every barnacle and count, so only these may make one.
claim never uses sea.Sea.new except [world.first_sea, world.reshape]

// The claims about who may be lost are on the one function that may lose anyone.
claim never uses population.Population.lose except [searching.decide_fates]

// A larva is only ever told to stick by the button on its card.
claim never uses population.Population.stick except [sea.Sea.stick]
claim never uses sea.Sea.stick except [world.stick]
claim never uses world.stick except [story.StickButton]

view Page() {
  var shows_log = false
  var shows_about = false

  <GuardedMain class="dark" on.keydown.escape={world.stop_following()}>
    <Stage/>
    <div class="top">
      <Heading/>
      if world.followed is some(id) {
        <Story id={id} subject={world.subject} on.close={world.stop_following()}/>
      }
    </div>
    <footer>
      <Tally census={world.census}/>
      <Controls on.log={@shows_log = true} on.about={@shows_about = true}/>
      <ZoomButtons/>
    </footer>
    if @shows_log { <StoneLog on.close={@shows_log = false}/> }
    if @shows_about { <About on.close={@shows_about = false}/> }
    <Tooltips/>
  </GuardedMain>
}

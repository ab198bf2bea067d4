// The page: the sea fills the window, and a few words and controls float over it.
import widgets/tooltips
import ./panels/controls { Controls, ZoomButtons }
import ./panels/story { Story }
import ./panels/tally { Tally }
import ./stage { Stage }
import ./world

view Page() {
  <main class="dark" on.keydown.escape={world.stop_following()}>
    <Stage/>
    <header>
      <h1>"A Place to Stick"</h1>
      if stage.has_gpu == false {
        <p role="alert">"This page needs a browser that has WebGPU."</p>
      } else {
        <p>"Drag a stone through a cloud of larvae."</p>
      }
    </header>
    if world.followed is some(id) {
      <Story id={id} subject={world.subject} on.close={world.stop_following()}/>
    }
    <footer>
      <Tally census={world.census}/>
      <Controls/>
    </footer>
    <ZoomButtons/>
    <tooltips.Tooltips/>
  </main>
}

// A short field guide to what's on the screen.
import ../presses { GuardedDialog }

pub view About(on.close) {
  <GuardedDialog aria-label="About" on.close={on.close()}>
    // With the focus on the button, a low window would open at the guide's end.
    <h2 tabindex="-1" autofocus>"One chance to settle"</h2>
    <p>
      "A young barnacle can't feed. It drifts on a fixed store of energy, and has to glue itself "
      "down for life before that runs out. It fades from gold to violet as it tires, and its "
      "standards fall as it goes."
    </p>
    <p>
      "On a stone it looks for rough ground, room to grow, a neighbor near enough to breed with, "
      "and the green footprints of earlier visitors. Its shell keeps the color that it settled with."
    </p>
    <p>
      "Drag a stone to sweep larvae onto it. Tap a larva to watch it decide. Scroll or pinch to look "
      "closer, and drag the water to look around."
    </p>
    <p>
      "While a larva walks on a stone, “Stick here” on its card makes it settle at once, however fussy "
      "it is, as long as its spot has room for a shell. Pause first to pick your moment."
    </p>
    <p>
      "“Stones” opens a log of this visit's stones, with a picture of each, and how many of its "
      "barnacles chose early, middling and late. From there you can send a full stone on, or keep "
      "one that's leaving, which has an orange and white band around it. Of those that have sailed, "
      "the wisest had the greatest share of early settlers."
    </p>
    <p>
      "With a keyboard, Tab to the sea and aim with the arrows. Space takes hold of a stone or lets it "
      "go, Enter follows a larva or a barnacle, and + and − zoom."
    </p>
    <button class="primary" on.click={on.close()}>"Back to the sea"</button>
  </GuardedDialog>
}

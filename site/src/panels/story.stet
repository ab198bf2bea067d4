// The card that tells how the followed larva's search is going.
import icons { Icon }
import ../rules/appraisal { Appraisal }
import ../rules/reserve { full_energy }
import ../sea/portrait { Portrait }
import ../world
import ./verdict

pub view Story(id: Int, subject: Portrait?, on.close) {
  // When "Stick here" goes, the card takes over the focus.
  <aside class="story" aria-label="The larva that you're following" tabindex="-1">
    <header>
      <h2>
        if subject?.stage is some(:settled(_, _)) { "Barnacle" } else { "Larva" }
        " no. {(id + 1).with_commas()}"
      </h2>
      <button class="ghost icon small" aria-label="Stop following" on.click={on.close()}>
        <Icon name={icons.x}/>
      </button>
    </header>
    <section>
      <p>{verdict.on(subject)}</p>
      if subject?.stage is some(:drifting | :exploring(_, _)) { <StickButton/> }
    </section>
    if subject is some(found) { <Figures subject={found}/> }
  </aside>
}

// A walker's spot may have room at one stride and none at the next, and a button that's `disabled`
// would lose the focus each time.
view StickButton() {
  <button class="small" aria-disabled={not world.can_stick} on.click={world.stick()}>
    "Stick here"
  </button>
}

view Figures(subject: Portrait) {
  <Gauge label="Energy" amount={subject.reserve.energy * 100 / full_energy}/>
  <Gauge label="Standard" amount={subject.reserve.standard()}/>
  if subject.stage is :exploring(spot, _) | :settled(spot, _) {
    <Gauge label="This spot" amount={spot.score()}/>
    <Reasons spot={spot}/>
  }
}

view Gauge(label: Str, amount: Int) {
  <div class="gauge">
    <span>{label}</span>
    <span class="track"><span style.width="{amount}%"></span></span>
    <b>{amount}</b>
  </div>
}

view Reasons(spot: Appraisal) {
  <dl>
    <div><dt>"Texture"</dt><dd>"+{spot.texture}"</dd></div>
    <div><dt>"Neighbors"</dt><dd>"+{spot.company}"</dd></div>
    <div><dt>"Footprints"</dt><dd>"+{spot.footprints}"</dd></div>
    <div><dt>"Crowding"</dt><dd>"−{spot.crowding}"</dd></div>
  </dl>
}

// The log of this visit's stones, laid out like a drawer of specimens.
import icons { Icon }
import widgets/dialog { Dialog }
import ../rules/figures { Figures }
import ../sea/logbook { Entry, Logbook, Status }
import ../world

pub view StoneLog(on.close) {
  live log = Logbook.of(world.sea)

  // These change far less often than the sea does.
  live sailed = @log.sailed
  live wisest = @log.wisest

  <Dialog class="log" aria-label="Stones" on.close={on.close()}>
    <header>
      <h2 tabindex="-1" autofocus>"This visit's stones"</h2>
      <button on.click={on.close()}>"Back to the sea"</button>
    </header>
    // If a stone sails while the focus is in its entry, the focus stays in the log.
    <div class="drawer" tabindex="-1">
      <section class="afloat">
        <h3>"Afloat"</h3>
        <ul>
          for entry in @log.afloat key entry.id {
            <li><Label entry={entry}/><Helm entry={entry} on.send={on.close()}/></li>
          }
        </ul>
      </section>
      <Sailed entries={@sailed} wisest={@wisest}/>
    </div>
  </Dialog>
}

view Sailed(entries: List<Entry>, wisest: Size?) {
  <section class="sailed">
    <h3>"Sailed"</h3>
    if entries.is_empty() { <p>"No stone has sailed yet."</p> }
    <ul>
      for entry in entries key entry.id {
        <li>
          <Label entry={entry}/>
          if entry.id == wisest {
            <p class="wisest"><Icon name={icons.award}/>"Wisest so far"</p>
          }
        </li>
      }
    </ul>
  </section>
}

view Label(entry: Entry) {
  Figures { barnacles, early, middling, late, average } = entry.figures

  <h4 id="name-{entry.id}">{logbook.name(entry.id)}</h4>
  <p class="barnacles">{barnacles.with_noun("barnacle", "barnacles")}</p>
  <div class="shares" aria-hidden="true">
    for k, count in [early, middling, late] key k { <span style.flex-grow={count}></span> }
  </div>
  <dl>
    <div><dt>"Early"</dt><dd>{early}</dd></div>
    <div><dt>"Middling"</dt><dd>{middling}</dd></div>
    <div><dt>"Late"</dt><dd>{late}</dd></div>
  </dl>
  if average is some(score) { <p class="average">"Average score {score}"</p> }
}

// One button both sends and keeps, so that it holds on to the focus as it changes.
view Helm(entry: Entry, on.send) {
  live is_leaving = entry.status == :sailing_on

  fn press() {
    if @is_leaving { return world.keep(entry.id) }
    world.send_on(entry.id)
    on.send()
  }

  <footer>
    <p class="state" class.leaving={@is_leaving}>{words_for(entry.status)}</p>
    <button
      aria-describedby="name-{entry.id}"
      disabled={not @is_leaving and not world.sea.can_send_on(entry.id)}
      on.click={press()}
    >
      if @is_leaving { "Keep it" } else { "Send it on" }
    </button>
  </footer>
}

fn words_for(status: Status) -> Text {
  match status {
    :filling(percent) => "Filling, {percent}%"
    :full => "Full"
    :sailing_on => "Sailing on"
    :sailed => "Sailed"
  }
}

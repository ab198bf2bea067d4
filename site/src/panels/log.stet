// The log of this visit's stones, laid out like a drawer of specimens.
import icons { Icon }
import ../presses { GuardedDialog }
import ../rules/figures { Figures }
import ../sea/logbook { Entry, Logbook, Status }
import ../world
import ./plate { Plate }

pub view StoneLog(on.close) {
  var enlarged: Size? = none
  live log = Logbook.of(world.sea)

  // These change far less often than the sea does.
  live sailed = @log.sailed
  live wisest = @log.wisest

  // The stone may have sailed meanwhile, which gives it a new entry.
  fn go_back(id: Size) {
    @enlarged = none
    Window.focus("picture-{id}")
  }

  <GuardedDialog class="log" aria-label="Stones" on.close={on.close()}>
    <header>
      <h2 tabindex="-1" autofocus>"This visit's stones"</h2>
      <button on.click={on.close()}>"Back to the sea"</button>
    </header>
    // If a stone sails while the focus is in its entry, the focus stays in the log.
    <div class="drawer" tabindex="-1">
      <section class="afloat">
        <h3>"Afloat"</h3>
        <ul>
          for entry in @log.afloat key entry.id {
            <li>
              <Thumbnail entry={entry} on.choose={@enlarged = entry.id}/>
              <Label entry={entry}><Helm entry={entry} on.send={on.close()}/></Label>
            </li>
          }
        </ul>
      </section>
      <Sailed entries={@sailed} wisest={@wisest} on.choose={@enlarged = value}/>
    </div>
    if @enlarged is some(id) { <Large entry={@log.entry(id)} on.close={go_back(id)}/> }
  </GuardedDialog>
}

view Sailed(entries: List<Entry>, wisest: Size?, on.choose: Size) {
  <section class="sailed">
    <h3>"Sailed"</h3>
    if entries.is_empty() { <p>"No stone has sailed yet."</p> }
    <ul>
      for entry in entries key entry.id {
        <li>
          <Thumbnail entry={entry} on.choose={on.choose(entry.id)}/>
          <Label entry={entry}>
            if entry.id == wisest {
              <p class="wisest"><Icon name={icons.award}/>"Wisest so far"</p>
            }
          </Label>
        </li>
      }
    </ul>
  </section>
}

view Thumbnail(entry: Entry, on.choose) {
  <button
    class="plain thumbnail"
    id="picture-{entry.id}"
    aria-label="See {logbook.name(entry.id)} large"
    on.click={on.choose()}
  >
    <Plate entry={entry}/>
  </button>
}

view Large(entry: Entry, on.close) {
  <GuardedDialog class="large" aria-label={logbook.name(entry.id)} on.close={on.close()}>
    <Plate entry={entry}/>
    <Label entry={entry}>
      <footer>
        <p class="state">{words_for(entry.status)}</p>
        <button on.click={on.close()}>"Back to the log"</button>
      </footer>
    </Label>
  </GuardedDialog>
}

view Label(entry: Entry, children: view()) {
  Figures { barnacles, early, middling, late, average } = entry.figures

  <div class="label">
    <h4>{logbook.name(entry.id)}</h4>
    <p class="barnacles">{barnacles.with_noun("barnacle", "barnacles")}</p>
    <div class="shares" aria-hidden="true">
      for k, count in [early, middling, late] key k { <span style.flex-grow={count}></span> }
    </div>
    <dl>
      <div><dt>"Early"</dt><dd>{early}</dd></div>
      <div><dt>"Middling"</dt><dd>{middling}</dd></div>
      <div><dt>"Late"</dt><dd>{late}</dd></div>
    </dl>
    if average is some(score) { <p class="average">"Average score {score}"</p> }
    children()
  </div>
}

// One button both sends and keeps, so that it holds on to the focus as it changes.
view Helm(entry: Entry, on.send) {
  live is_leaving = entry.status == :sailing_on

  fn press() {
    if @is_leaving { return world.keep(entry.id) }
    world.send_on(entry.id)
    on.send()
  }

  <footer>
    <p class="state" class.leaving={@is_leaving}>{words_for(entry.status)}</p>
    <button
      aria-description={logbook.name(entry.id)}
      disabled={not @is_leaving and not world.sea.can_send_on(entry.id)}
      on.click={press()}
    >
      if @is_leaving { "Keep it" } else { "Send it on" }
    </button>
  </footer>
}

fn words_for(status: Status) -> Text {
  match status {
    :filling(percent) => "Filling, {percent}%"
    :full => "Full"
    :sailing_on => "Sailing on"
    :sailed => "Sailed"
  }
}

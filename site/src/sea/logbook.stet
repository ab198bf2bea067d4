// The log of this visit's stones.
import ../rules/colony { Colony }
import ../rules/figures { Figures }
import ./pumice { Pumice }
import ./sea { Sea }
import ./stone { Stone }
import ./voyages

pub type Status = filling(percent: Int) | full | sailing_on | sailed

// `id` is the stone's, and so its colony's too.
pub data Entry { id: Size, pumice: Pumice, figures: Figures, status: Status }

// `wisest` is the id of a stone that has sailed.
pub data Logbook { afloat: List<Entry>, sailed: List<Entry>, wisest: Size? }

pub fn name(id: Size) -> Text { "Stone no. {(id + 1).with_commas()}" }

pub fn Entry.of(stone: Stone, colony: Colony, status: Status) -> Entry {
  Entry { id: stone.id, pumice: stone.pumice, figures: Figures.of(colony), status }
}

pub fn Logbook.of(sea: Sea) -> Logbook {
  afloat = sea.raft.stones.map(stone => {
    colony = sea.population.colonies[stone.id]
    Entry.of(stone, colony, status_afloat(stone, colony))
  })

  // A new stone joins the end of the raft, so that's in order of their numbers.
  Logbook { afloat, sailed: sea.sailed.reversed(), wisest: wisest(sea.sailed) }
}

pub fn Logbook.entry(self, id: Size) -> Entry {
  (@afloat + @sailed).first_where(entry => entry.id == id) else panic("a stone isn't in the log")
}

fn status_afloat(stone: Stone, colony: Colony) -> Status {
  if stone.is_leaving { return :sailing_on }
  if voyages.is_full(stone.pumice, colony) { return :full }
  :filling(voyages.percent_full(stone.pumice, colony))
}

// The stone with the greatest share of early settlers. Of equals, it's the first that's listed.
fn wisest(entries: [Entry]) -> Size? {
  var best: Size? = none
  for index, entry in entries {
    if best is some(so_far) and not is_wiser(entry.figures, entries[so_far].figures) { continue }
    best = index
  }

  entries[try best].id
}

fn is_wiser(a: Figures, b: Figures) -> Bool { a.early * b.barnacles > b.early * a.barnacles }

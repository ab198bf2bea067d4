// The log of this visit's stones.
import ../rules/colony { Colony }
import ../rules/figures { Figures }
import ./pumice { Pumice }
import ./sea { Sea }
import ./stone { Stone }
import ./voyages

pub type Status = filling(percent: Int) | full | sailing_on | sailed

// `id` is the stone's, and so its colony's too.
pub data Entry { id: Size, pumice: Pumice, figures: Figures, status: Status }

// `wisest` is the id of a stone that has sailed.
pub data Logbook { afloat: List<Entry>, sailed: List<Entry>, wisest: Size? }

// Each stone that has ever appeared is either afloat or has sailed, and is only listed once.
pub spec fn has_each_once(afloat: [Stone], sailed: [Entry], appeared: Int) -> Bool {
  every id in 0..appeared { times_listed(id, afloat, sailed) == 1 }
}

pub spec fn times_listed(id: Int, afloat: [Stone], sailed: [Entry]) -> Int {
  afloat.count(stone => stone.id == id) + sailed.count(entry => entry.id == id)
}

// The entry counts every barnacle of its own stone, and has each in one of its three groups.
pub spec fn adds_up(entry: Entry, colonies: [Colony]) -> Bool {
  entry.id < colonies.size
    and entry.figures.barnacles == colonies[entry.id].barnacles.size
    and entry.figures.early + entry.figures.middling + entry.figures.late == entry.figures.barnacles
}

pub fn name(id: Size) -> Text { "Stone no. {(id + 1).with_commas()}" }

pub fn Entry.of(stone: Stone, colony: Colony, status: Status) -> Entry {
  Entry { id: stone.id, pumice: stone.pumice, figures: Figures.of(colony), status }
}

pub fn Logbook.of(sea: Sea) -> Logbook {
  spec entries = result.afloat + result.sailed
  spec colonies = sea.population.colonies
  claim every id in 0..colonies.size { entries.count(entry => entry.id == id) == 1 }
  claim every entry in entries { adds_up(entry, colonies) }
  claim entries.sum(entry => entry.figures.barnacles) == sea.population.census().settled

  afloat = sea.raft.stones.map(stone => {
    colony = sea.population.colonies[stone.id]
    Entry.of(stone, colony, status_afloat(stone, colony))
  })

  sailed = sea.sailed.reversed()
  prove every id in 0..colonies.size { (afloat + sailed).count(entry => entry.id == id) == 1 } by {
    same_ids_count_alike(afloat, sea.raft.stones, id)
  }

  proof entries_add_up(afloat + sailed, colonies, colonies.size)

  // A new stone joins the end of the raft, so that's in order of their numbers.
  Logbook { afloat, sailed, wisest: wisest(sea.sailed) }
}

pub proof fn sailed_are_not_afloat(stones: [Stone], sailed: [Entry], appeared: Int) {
  require has_each_once(stones, sailed, appeared)
  require every entry in sailed { entry.id < appeared }
  claim every entry in sailed {
    every stone in stones { stone.id != entry.id }
  }

  prove every entry in sailed { stones.count(stone => stone.id == entry.id) == 0 } by {
    prove times_listed(entry.id, stones, sailed) == 1
  }
}

proof fn same_ids_count_alike(entries: [Entry], stones: [Stone], id: Int) {
  require entries.size == stones.size
  require every index, stone in stones { entries[index].id == stone.id }
  claim entries.count(entry => entry.id == id) == stones.count(stone => stone.id == id)

  if stones.size > 0 {
    same_ids_count_alike(entries[..stones.size - 1], stones[..stones.size - 1], id)
  }
}

// Entries that have each of the first stones once have just as many barnacles as those stones.
proof fn entries_add_up(entries: [Entry], colonies: [Colony], stones: Int) {
  require 0 <= stones <= colonies.size
  require every entry in entries { entry.id < stones and adds_up(entry, colonies) }
  require every id in 0..stones { entries.count(entry => entry.id == id) == 1 }
  claim entries.sum(entry => entry.figures.barnacles)
    == colonies[..stones].sum(home => home.barnacles.size)

  if stones > 0 {
    if entries.find_where(entry => entry.id == stones - 1) is some(last) {
      entries_add_up(entries.without(last), colonies, stones - 1)
    }
  }
}

pub fn Logbook.entry(self, id: Size) -> Entry {
  (@afloat + @sailed).first_where(entry => entry.id == id) else panic("a stone isn't in the log")
}

fn status_afloat(stone: Stone, colony: Colony) -> Status {
  if stone.is_leaving { return :sailing_on }
  if voyages.is_full(stone.pumice, colony) { return :full }
  :filling(voyages.percent_full(stone.pumice, colony))
}

// The stone with the greatest share of early settlers. Of equals, it's the first that's listed.
fn wisest(entries: [Entry]) -> Size? {
  claim (result is none) == entries.is_empty()
  claim if result is some(id) and every entry in entries { entry.figures.barnacles > 0 } {
    any index, entry in entries { entry.id == id and is_first_of_wisest(index, entries) }
  }

  var best: Size? = none
  for index, entry in entries {
    invariant (best is none) == (index == 0)
    invariant if best is some(so_far) {
      so_far < index
        and if every one in entries { one.figures.barnacles > 0 } {
          is_first_of_wisest(so_far, entries[..index])
        }
    }

    if best is some(so_far) and not is_wiser(entry.figures, entries[so_far].figures) { continue }
    best = index
  }

  entries[try best].id
}

fn is_wiser(a: Figures, b: Figures) -> Bool { a.early * b.barnacles > b.early * a.barnacles }

// No other has a greater share of early settlers, and each one before it has a smaller share.
spec fn is_first_of_wisest(chosen: Int, entries: [Entry]) -> Bool {
  every index, other in entries {
    ours = entries[chosen].figures.early * other.figures.barnacles
    theirs = other.figures.early * entries[chosen].figures.barnacles
    if index < chosen { ours > theirs } else { ours >= theirs }
  }
}

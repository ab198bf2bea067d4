import ../rules/population { Population }
import ./dice { Dice }
import ./sea { run_for }

// Each stone is in the log once, with all its barnacles, and those that had sailed are as they
// were.
pub fn expect_kept_up(earlier: Logbook, then: Population, sea: Sea) {
  log = Logbook.of(sea)
  entries = log.afloat + log.sailed
  expect ids(entries).sorted() == List.filled_by(sea.population.colonies.size, id => id)
  expect ids(log.afloat) == sea.raft.stones.map(stone => stone.id).sorted()
  expect entries.sum(entry => entry.figures.early + entry.figures.middling + entry.figures.late)
    == sea.population.census().settled

  expect log.sailed[log.sailed.size - earlier.sailed.size..] == earlier.sailed
  for entry in earlier.sailed {
    expect sea.population.colonies[entry.id] == then.colonies[entry.id]
  }
}

fn ids(entries: [Entry]) -> List<Int> { entries.map(entry => entry.id) }

test "the log opens with the founders' stone, one that has a few settlers, and two bare ones" {
  log = Logbook.of(Sea(1, 1.6))
  expect ids(log.afloat) == [0, 1, 2, 3] and log.sailed.is_empty() and log.wisest is none
  expect log.afloat.map(entry => entry.status)
    == [:filling(52), :filling(6), :filling(0), :filling(0)]
  expect log.afloat[0].figures
    == Figures { barnacles: 54, early: 23, middling: 22, late: 9, average: 36 }
  expect log.afloat[1].figures
    == Figures { barnacles: 7, early: 3, middling: 3, late: 1, average: 46 }
}

test "a stone is logged as sailed once it's gone, with those that settled after it set off" {
  set_time_limit(4m)
  var sea = Sea(1, 1.6)
  while not sea.raft.stones[0].is_leaving { sea.step() }
  (leaver, earlier) = (copy sea.raft.stones[0], Logbook.of(sea))
  expect earlier.afloat[0].status == :sailing_on and earlier.afloat[0].figures.barnacles == 206
  expect ids(earlier.afloat) == [0, 1, 2, 3, 4] and earlier.sailed.is_empty()

  while sea.ticks < 255 * 60 { sea.step() }
  log = Logbook.of(sea)
  expect ids(log.afloat) == [1, 2, 4, 5] and ids(log.sailed) == [3, 0] and log.wisest == 3
  expect log.sailed[1] == Entry {
    id: 0,
    pumice: leaver.pumice,
    figures: Figures { barnacles: 212, early: 47, middling: 101, late: 64, average: 43 },
    status: :sailed,
  }

  then = copy sea.population
  run_for(edit sea, 60)
  expect_kept_up(log, then, sea)
}

fn sailed_with(id: Size, early: Size, barnacles: Size) -> Entry {
  var luck = Dice(1)
  Entry {
    id,
    pumice: Pumice(10, edit luck),
    figures: Figures { barnacles, early, middling: barnacles - early, late: 0, average: 50 },
    status: :sailed,
  }
}

test "the wisest has the greatest exact share of early settlers, and a tie goes to the first" {
  entries = [sailed_with(7, 20, 50), sailed_with(2, 40, 100), sailed_with(4, 41, 102)]
  expect wisest(entries[..0]) is none
  expect wisest(entries[..1]) == 7 and wisest(entries[..2]) == 7 and wisest(entries) == 4
}

test "a stone with no early settlers is the wisest until a better one sails" {
  entries = [sailed_with(1, 0, 80), sailed_with(0, 0, 90), sailed_with(2, 1, 200)]
  expect wisest(entries[..2]) == 1 and wisest(entries) == 2
}

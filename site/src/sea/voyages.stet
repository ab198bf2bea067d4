// Stones come and go. When several are covered in barnacles, one sails on, and fresh pumice
// bobs up from the vent below to take its place.
import shading { Vec2, vec2 }
import ../rules/colony { Colony }
import ../rules/population { Population }
import ./dice { Dice }
import ./leaving { has_sailed_off, is_in_reach }
import ./logbook { Entry }
import ./pumice { Pumice, from_grains }
import ./raft { Raft, are_apart, are_the_same, held_stone_stays }
import ./searching { walkers_are_afloat }
import ./stone { Stone }
import ./tick

pub const fewest_staying = 4
pub const most_afloat = 8

// No stone is raised while this many are staying, though more stay if the viewer catches them.
pub const enough_staying = 6

// A stone is full once shells cover this share of it. Round shells can't cover much more.
const full_cover: F32 = 0.45

// A full stone is finished once latecomers have had this long to fill its gaps.
const ticks_to_finish = 40 * tick.per_second

// This many finished stones stay to be looked at.
const most_finished = 2

// A window that changes shape may leave a stone far outside. The viewer has this long to keep it.
const ticks_of_grace = 10 * tick.per_second

fn cover(pumice: Pumice, colony: Colony) -> F32 {
  var area: F32 = 0
  for barnacle in colony.barnacles { area += from_grains(barnacle.radius).powi(2) }
  area / pumice.radius.powi(2)
}

pub fn is_full(pumice: Pumice, colony: Colony) -> Bool { cover(pumice, colony) >= full_cover }

// How near a stone is to being full, rounded down.
pub fn percent_full(pumice: Pumice, colony: Colony) -> Int {
  (F64(cover(pumice, colony)) / F64(full_cover) * 100).floor().to_int()
    else panic("a stone has no size")
}

// Each stone that's leaving either was already, or is full.
pub spec fn only_full_stones_set_off(before: [Stone], after: [Stone], colonies: [Colony]) -> Bool {
  every now in after {
    not now.is_leaving
      or (now.id < colonies.size and is_full(now.pumice, colonies[now.id]))
      or any was in before { was.id == now.id and was.is_leaving }
  }
}

pub fn count_staying(raft: Raft) -> Int { raft.stones.count(stone => not stone.is_leaving) }

pub fn plan_departures(edit raft: Raft, colonies: [Colony]) {
  claim are_the_same(old raft.stones, raft.stones)
  claim if are_apart(old raft.stones) { are_apart(raft.stones) }
  claim only_full_stones_set_off(old raft.stones, raft.stones, colonies)
  claim held_stone_stays(raft) and raft.held() == old raft.held()

  held = raft.held()
  for index, edit stone in raft.stones {
    invariant every done in raft.stones[..index] {
      done.id != held or (done.ticks_full == 0 and not done.is_leaving)
    }

    stone.ticks_full = if is_full(stone.pumice, colonies[stone.id]) {
      stone.ticks_full + 1
    } else {
      0
    }

    if stone.id == held { stone.keep() }
  }

  index = next_to_leave(raft) else return
  raft.stones[index].is_leaving = true
}

// The viewer may send a full stone on without waiting for it to be finished.
pub fn can_be_sent(stone: Stone, raft: Raft, colony: Colony) -> Bool {
  not stone.is_leaving and stone.id != raft.held() and is_full(stone.pumice, colony)
}

// Of too many finished stones, it's the one that was finished first. This gives its position.
fn next_to_leave(raft: Raft) -> Size? {
  if raft.stones.count(is_finished) <= most_finished { return none }
  longest = try raft.stones.filter(is_finished).map(stone => stone.ticks_full).max()
  raft.stones.find_where(stone => is_finished(stone) and stone.ticks_full == longest)
}

fn is_finished(stone: Stone) -> Bool { stone.ticks_full > ticks_to_finish and not stone.is_leaving }

// This includes the stones that are staying, since one may set off before it's back in view.
pub fn give_grace(edit raft: Raft, horizon: Vec2, now: Int) {
  for edit stone in raft.stones {
    if is_in_reach(stone, horizon) {
      stone.afloat_until = max(stone.afloat_until, now + ticks_of_grace)
    }
  }
}

// Each stone whose time isn't up is still afloat, and has no less of it.
pub spec fn none_goes_early(before: [Stone], after: [Stone], ticks: Int) -> Bool {
  every was in before {
    was.afloat_until < ticks
      or any now in after { now.id == was.id and now.afloat_until >= was.afloat_until }
  }
}

// Moves each stone that's gone for good from the raft to `sailed`. Its colony stays in the
// population, so its barnacles still count as settled.
pub fn log_departed(
  edit raft: Raft,
  edit sailed: List<Entry>,
  population: Population,
  horizon: Vec2,
  ticks: Int,
) {
  claim none_goes_early(old raft.stones, raft.stones, ticks)

  // A stone that's staying never vanishes, however far it's dragged.
  claim count_staying(raft) == count_staying(old raft)
  claim raft.stones.size <= old raft.stones.size
  claim every now in raft.stones {
    any was in old raft.stones { identical(now, was) }
  }

  claim if are_apart(old raft.stones) { are_apart(raft.stones) }
  claim if walkers_are_afloat(population, old raft.stones) {
    walkers_are_afloat(population, raft.stones)
  }

  claim every id: Int {
    logbook.times_listed(id, raft.stones, sailed)
      == logbook.times_listed(id, old raft.stones, old sailed)
  }

  claim old sailed.size <= sailed.size and every index, entry in sailed {
    if index < old sailed.size {
      identical(entry, (old sailed)[index])
    } else {
      logbook.adds_up(entry, population.colonies)
    }
  }

  for index in reverse 0..raft.stones.size {
    invariant none_goes_early(old raft.stones, raft.stones, ticks)
    invariant if walkers_are_afloat(population, old raft.stones) {
      walkers_are_afloat(population, raft.stones)
    }

    (id, is_gone) = (raft.stones[index].id, has_sailed_off(raft.stones[index], horizon, ticks))
    if is_gone and not population.larvae.any((_, larva) => larva.is_on(id)) {
      sailed.push(Entry.of(raft.stones.remove(index), population.colonies[id], :sailed))
    }
  }
}

// The most open of a few places that are tried at random.
pub fn open_water(raft: Raft, extent: Vec2, edit dice: Dice) -> Vec2 {
  var best = Vec2.zero(), widest: F32 = -99
  for _ in 0..24 {
    place = vec2(dice.between(-0.7, 0.7), dice.between(-0.55, 0.55)) * extent
    var gap: F32 = 99
    for stone in raft.stones { gap = min(gap, stone.outside(place)) }
    if gap > widest { (best, widest) = (place, gap) }
  }

  best
}

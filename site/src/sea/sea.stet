// A patch of open sea, and all that's in it. Nothing here draws.
import shading { Vec2, vec2 }
import ../rules/larva { Larva, Swim }
import ../rules/population { Population, carries_on }
import ./breeding
import ./clouds
import ./current { Current }
import ./day
import ./dice { Dice }
import ./exploring
import ./founders
import ./growing
import ./leaving
import ./logbook { Entry }
import ./manta { Manta }
import ./pumice { Pumice }
import ./raft { Raft, are_apart, held_stone_stays, is_the_same }
import ./searching
import ./stone { Stone }
import ./tick
import ./voyages
import ./wake { Wake }

const ticks_between_eddies = 24
const cloud_size = 420
const ticks_between_clouds = 14 * tick.per_second

// Where the first stones float, as a share of the way to the window's corner, and their radii.
const first_stones: [(Vec2, F32); _] = [
  (vec2(-0.02, -0.02), 15),
  (vec2(-0.62, -0.3), 11.5),
  (vec2(0.62, 0.42), 12.5),
  (vec2(0.36, -0.62), 8.5),
]

// `sailed` has the stones that are gone for good, in the order that they went.
pub type Sea {
  pub readonly population: Population = Population(),
  pub readonly current: Current,
  pub readonly raft: Raft = Raft(),
  pub readonly sailed: List<Entry> = [],
  pub readonly wake: Wake = Wake(),
  pub readonly visitor: Manta? = none,
  pub readonly ticks: Int = 0,
  pub readonly is_paused: Bool = false,
  dice: Dice,
}
  claim @raft.stones.size <= voyages.most_afloat
  claim has_own_colonies(@raft.stones, @population.colonies.size)
  claim searching.walkers_are_afloat(@population, @raft.stones)
  claim held_stone_stays(@raft)
  claim logbook.has_each_once(@raft.stones, @sailed, @population.colonies.size)
  claim every entry in @sailed { logbook.adds_up(entry, @population.colonies) }
  // A sailed stone's entry never changes, and nor do the shells that its picture is drawn from.
  claim every method {
    old @sailed.size <= @sailed.size
      and every index, entry in old @sailed { identical(@sailed[index], entry) }
  }
  claim every method { leaves_alone(old @sailed, old @population, @population) }
  // A population's own claims don't stop its owner from swapping it for another.
  claim every method { carries_on(old @population, @population) }
  // A spot is only fixed if its stone is. Each stone is either new, or one that was already here.
  claim every method {
    every now in @raft.stones {
      now.id >= old @population.colonies.size
        or any was in old @raft.stones { is_the_same(was, now) }
    }
  }
  // A stone that isn't full of barnacles never sails on.
  claim every method {
    voyages.only_full_stones_set_off(old @raft.stones, @raft.stones, old @population.colonies)
  }
  // A stone that has been given time to be kept gets all of it.
  claim every method {
    voyages.none_goes_early(old @raft.stones, @raft.stones, @ticks)
  }
  // Only the first stones are added on the surface, and a test checks that they begin apart.
  claim every method except [add_stone] {
    if are_apart(old @raft.stones) { are_apart(@raft.stones) }
  }
  // Only the viewer pauses it.
  claim every method except [toggle_pause] { old @is_paused or not @is_paused }
  // While it's paused, nothing moves and no count changes. The exceptions are private, so they can
  // only be reached through the other methods.
  claim every method except [add_stone, move_water, move_stones, grow_shells, hatch_broods] {
    if @is_paused { lies_still(old self, self) }
  }

spec fn lies_still(before: Sea, after: Sea) -> Bool {
  identical(after.population, before.population)
    and after.ticks == before.ticks
    and identical(after.wake, before.wake)
    and identical(after.visitor, before.visitor)
    and after.raft.stones.size == before.raft.stones.size
    and every index, was in before.raft.stones {
      identical(after.raft.stones[index].berth(), was.berth())
    }
}

spec fn leaves_alone(sailed: [Entry], before: Population, after: Population) -> Bool {
  every entry in sailed {
    entry.id < before.colonies.size
      and entry.id < after.colonies.size
      and identical(after.colonies[entry.id], before.colonies[entry.id])
  }
}

// Each stone's id names a colony, and no two stones share one.
spec fn has_own_colonies(stones: [Stone], colonies: Int) -> Bool {
  every i, a in stones {
    a.id < colonies and every j, b in stones { i == j or a.id != b.id }
  }
}

// `aspect` is the window's width over its height.
pub fn Sea.new(seed: Int, aspect: F32) -> Sea {
  var sea = Sea { current: Current(aspect), dice: Dice(seed) }
  for (place, radius) in first_stones { sea.add_stone(place * sea.current.extent, radius, 0) }
  founders.visit(edit sea.population, sea.raft.stones[0], 170, edit sea.dice)
  founders.visit(edit sea.population, sea.raft.stones[1], 16, edit sea.dice)

  // The first clouds have been adrift for different times.
  for cloud, heart in clouds.hearts(sea.current) {
    sea.release_cloud(heart, depth: 0, spent: cloud * cloud * 350)
  }

  sea
}

// `overshoot` is how far past the sea's edge the viewer could see.
pub fn Sea.reshape(edit self, aspect: F32, overshoot: Vec2 = Vec2.zero()) {
  // A new shape leaves ten seconds to keep each stone that was in reach.
  claim if @current.extent == old @current.extent {
    identical(@raft, old @raft)
  } else {
    @raft.stones.size == old @raft.stones.size and every index, was in old @raft.stones {
      not leaving.is_in_reach(was, old @current.extent + overshoot)
        or @raft.stones[index].afloat_until >= @ticks + 10 * tick.per_second
    }
  }

  (extent, horizon) = (@current.extent, @current.extent + overshoot)
  @current.reshape(aspect)
  if @current.extent != extent { voyages.give_grace(edit @raft, horizon, @ticks) }
}

pub fn Sea.toggle_pause(edit self) { @is_paused = not @is_paused }

pub fn Sea.grab(edit self, at: Vec2) { @raft.grab(at) }

pub fn Sea.drag(edit self, to: Vec2) { @raft.drag(to) }

pub fn Sea.let_go(edit self) { @raft.let_go() }

pub fn Sea.can_send_on(self, id: Size) -> Bool {
  @raft.stone(id) is some(stone) and voyages.can_be_sent(stone, @raft, @population.colonies[id])
}

// A stone only sails as time passes, so this ends a pause.
pub fn Sea.send_on(edit self, id: Size) {
  spec is_ready = old @raft.held() != id and any was in old @raft.stones {
    was.id == id
      and not was.is_leaving
      and voyages.is_full(was.pumice, (old @population).colonies[id])
  }

  claim if is_ready { not @is_paused } else { identical(self, old self) }
  claim @raft.stones.size == old @raft.stones.size and every index, was in old @raft.stones {
    identical(@raft.stones[index], Stone {
      ..was,
      is_leaving: was.is_leaving or (was.id == id and is_ready),
    })
  }

  if not @can_send_on(id) { return }
  @is_paused = false
  if edit @raft.stone(id) is some(stone) { stone.is_leaving = true }
}

// This catches a leaver wherever it is, even out of the viewer's reach.
pub fn Sea.keep(edit self, id: Size) {
  claim every stone in @raft.stones { stone.id != id or not stone.is_leaving }
  claim identical(self, Sea { ..old self, raft: @raft })

  if edit @raft.stone(id) is some(stone) and stone.is_leaving { stone.keep() }
}

// Tells a larva to stick, and returns whether it did. Nothing settles in a paused sea, so that ends
// a pause.
pub fn Sea.stick(edit self, id: Int) -> ignorable Bool {
  claim result == population.has_room_to_stick(old @population, id)
  claim if result {
    population.has_attached(old @population, @population, id, @ticks, true)
      and identical(self, Sea { ..old self, population: @population, is_paused: false })
  } else {
    identical(self, old self)
  }

  claim population.only_one_changes(old @population, @population, id)

  if not @population.stick(id, @ticks) { return false }
  @is_paused = false
  true
}

fn Sea.add_stone(edit self, at: Vec2, radius: F32, depth: F32) {
  require @raft.stones.size < voyages.most_afloat
  claim if depth > 0 and are_apart(old @raft.stones) { are_apart(@raft.stones) }

  @raft.stones.push(Stone {
    id: @population.add_stone(),
    pumice: Pumice(radius, edit @dice),
    at,
    depth,
    landings: if depth > 0 { 0 } else { radius },
  })
}

pub fn Sea.can_raise_stone(self) -> Bool {
  voyages.count_staying(@raft) < voyages.enough_staying and @raft.stones.size < voyages.most_afloat
}

// A bare stone bobs up in open water. It only rises as time passes, so this ends a pause.
pub fn Sea.raise_stone(edit self) {
  spec is_crowded = voyages.count_staying(old @raft) >= 6 or old @raft.stones.size == 8
  claim @raft.stones.size == old @raft.stones.size + if is_crowded { 0 } else { 1 }

  if not @can_raise_stone() { return }
  @is_paused = false
  at = voyages.open_water(@raft, @current.extent, edit @dice)
  @add_stone(at, @dice.between(10.5, 15), 1)
}

pub fn Sea.release_cloud_in_open_water(edit self) {
  @release_cloud(voyages.open_water(@raft, @current.extent, edit @dice))
}

// A cloud wells up from the deep around this place. Its larvae have already used `spent` energy.
// Like a new stone, it ends a pause.
pub fn Sea.release_cloud(edit self, center: Vec2, depth: F32 = 1.0, spent: Size = 0) {
  claim @population.larvae.size
    == min(old @population.larvae.size + cloud_size, population.most_larvae)

  @is_paused = false
  cloud = clouds.nearest(@current, center)
  turn = @dice.direction()
  for _ in 0..min(cloud_size, @population.vacancies()) {
    offset = clouds.place_in_spiral(edit @dice).rotate(turn)
    heading = (offset.perpendicular() * -1).normalize() else turn
    swim = Swim { at: center + offset, heading, cloud, depth: depth * @dice.between(0.8, 2) }
    var newcomer = clouds.new_larva(swim, edit @dice)
    newcomer.reserve.spend(spent)
    @population.release(newcomer)
  }
}

// Where a larva is, and the way that it faces.
pub fn Sea.pose(self, larva: Larva) -> (Vec2, Vec2) {
  match larva.activity {
    :drifting(swim) => (swim.at, swim.heading)
    :exploring(walk) => {
      stone = @raft.stone(walk.stone) else panic("a larva is on a stone that has gone")
      (exploring.place(walk, stone), exploring.heading(walk).rotate(stone.facing))
    }
  }
}

// `overshoot` is how far past the sea's edge the viewer can see. No stone vanishes within that.
pub fn Sea.step(edit self, overshoot: Vec2 = Vec2.zero()) {
  if @is_paused { return }
  @ticks += 1
  @visitor = manta.visiting(@ticks, @current.extent)
  @move_water()
  @move_stones(overshoot)
  spec moved = self
  proof logbook.sailed_are_not_afloat(@raft.stones, @sailed, @population.colonies.size)
  searching.move_all(edit @population, edit @raft, @current, edit @dice)
  prove identical(@population.colonies, moved.population.colonies)
  prove logbook.has_each_once(@raft.stones, @sailed, @population.colonies.size)
  prove every entry in @sailed {
    every _, larva in @population.larvae { not larva.is_on(entry.id) }
  }

  searching.decide_fates(edit @population, @visitor, @ticks)
  prove leaves_alone(@sailed, moved.population, @population)
  prove leaves_alone(old @sailed, old @population, @population)
  prove carries_on(old @population, @population)
  @grow_shells()
  if day.is_hatching_time(@ticks) { @hatch_broods() }
  prove carries_on(old @population, @population)

  // Strangers well up by day, and the night belongs to the stones' own young.
  if @ticks % ticks_between_clouds == 0 and day.sun_height(@ticks) > 0 {
    @release_cloud(clouds.hearts(@current)[@ticks / ticks_between_clouds % clouds.count])
  }
}

fn Sea.move_water(edit self) {
  @current.step(@ticks)
  @wake.step(@current)
  for stone in @raft.stones { @wake.follow(stone, @ticks, edit @dice) }
  if @ticks % ticks_between_eddies != 0 { return }

  for stone in @raft.stones { @current.stir(stone.at, stone.pumice.radius, stone.velocity) }
  if @visitor is some(ray) {
    @current.stir(ray.at, manta.half_span * 0.7, ray.heading * 7)
  }
}

fn Sea.move_stones(edit self, overshoot: Vec2) {
  @raft.step(@current)
  voyages.plan_departures(edit @raft, @population.colonies)
  horizon = @current.extent + overshoot
  voyages.log_departed(edit @raft, edit @sailed, @population, horizon, @ticks)
  prove has_own_colonies(@raft.stones, @population.colonies.size)
  if voyages.count_staying(@raft) < voyages.fewest_staying { @raise_stone() }
}

// The stones take turns, which spreads the work over the ticks.
fn Sea.grow_shells(edit self) {
  proof logbook.sailed_are_not_afloat(@raft.stones, @sailed, @population.colonies.size)
  for stone in @raft.stones {
    if (@ticks + stone.id) % growing.ticks_per_grain != 0 { continue }
    growing.grow_all(edit @population, stone)
  }
}

fn Sea.hatch_broods(edit self) {
  for stone in @raft.stones {
    cloud = clouds.nearest(@current, stone.at)
    brood = breeding.hatchlings(stone, @population.colonies[stone.id], @ticks, cloud, edit @dice)
    for swim in brood {
      if @can_release_larvae() { @population.release(clouds.new_larva(swim, edit @dice)) }
    }
  }
}

pub fn Sea.can_release_larvae(self) -> Bool { @population.vacancies() > 0 }

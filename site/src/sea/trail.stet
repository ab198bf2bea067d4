// The footprints on a stone. They're a scent that other larvae trust, and the sea washes them off.
import ../rules/colony { Spot }
import ./tick

const lifetime = 25 * tick.per_second

// A larva notices the footprints within this many grains.
const scent_reach = 130

pub data Footprint { walker: Int, from: Spot, spot: Spot, made_at: Int }

// The oldest footprints come first.
pub type Trail { pub readonly footprints: List<Footprint> = [], now: Int = 0 }

pub fn Trail.new() -> Trail { Trail {} }

pub fn Trail.tread(edit self, walker: Int, from: Spot, spot: Spot) {
  @footprints.push(Footprint { walker, from, spot, made_at: @now })
}

pub fn Trail.step(edit self) {
  @now += 1
  @footprints.remove_range(
    0,
    @footprints.partition_point(print => print.made_at <= @now - lifetime),
  )
}

// A larva learns nothing from its own footprints.
pub fn Trail.count_near(self, spot: Spot, walker: Int) -> Size {
  @footprints.count(print => print.walker != walker and print.spot.is_within(scent_reach, spot))
}

// This falls from 1.0 to 0.0 as a footprint is washed away.
pub fn Trail.freshness(self, print: Footprint) -> F32 {
  1 - F32(@now - print.made_at) / F32(lifetime)
}

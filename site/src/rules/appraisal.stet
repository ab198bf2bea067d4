// How a larva turns what it senses at a spot into a score.
import ./reserve { Score }

pub type Percent = Int where 0 <= it <= 100

// `mates` counts the barnacles that are near enough to breed with, and `footprints` those of other
// larvae. `room` is how much of its full size a shell could reach here, and is 0 if none would fit.
pub data Senses { roughness: Percent, mates: Size, footprints: Size, room: Percent }

// The points that a spot earns for three things, and those that it loses for crowding.
pub data Appraisal {
  texture: Score = 0,
  company: Score = 0,
  footprints: Score = 0,
  crowding: Score = 0,
}

// The crowding of a spot where no shell would fit. Any other spot has less.
pub const no_room = 100

// Neighbors beyond this many only compete for food.
const welcome_neighbors = 4

// The first mate matters most, since a barnacle that has none can never breed.
table company_points(mates: Size) -> Score {
  0    => 0
  1    => 25
  2    => 32
  else => 35
}

pub fn appraise(senses: Senses) -> Appraisal {
  claim result.found_room() == (senses.room > 0)

  rivals = (senses.mates - welcome_neighbors).clamp(0, 8)
  Appraisal {
    texture: senses.roughness * 45 / 100,
    company: company_points(senses.mates),
    footprints: min(senses.footprints, 10) * 2,
    crowding: if senses.room == 0 { no_room } else { (100 - senses.room) * 3 / 5 + rivals * 5 },
  }
}

// Whether a shell would have fitted when the larva looked. A neighbor may have taken the room
// since.
pub fn Appraisal.found_room(self) -> Bool { @crowding < no_room }

pub fn Appraisal.score(self) -> Score {
  // The score is the sum of the reasons that the viewer is shown, as far as the scale goes.
  spec sum = @texture + @company + @footprints - @crowding
  claim result == if sum < 0 { 0 } else if sum > 100 { 100 } else { sum }

  (@texture + @company + @footprints - @crowding).clamp(0, 100)
}

// With the same neighbors, a larva never prefers a spot that's smoother, less trodden or tighter.
pub proof fn better_spots_score_no_lower(worse: Senses, better: Senses) {
  require worse.mates == better.mates and worse.roughness <= better.roughness
  require worse.footprints <= better.footprints and worse.room <= better.room
  claim appraise(worse).score() <= appraise(better).score()
}

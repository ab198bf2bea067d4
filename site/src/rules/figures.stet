// How the barnacles on one stone chose, in a few numbers.
import ./colony { Colony }

// `average` is of their spots' scores.
pub data Figures { barnacles: Size, early: Size, middling: Size, late: Size, average: Int? }

pub fn Figures.of(colony: Colony) -> Figures {
  claim result.barnacles == colony.barnacles.size
  claim result.early + result.middling + result.late == result.barnacles
  claim (result.average is none) == colony.barnacles.is_empty()

  // The true average is at most a half below this one, and less than a half above it.
  claim if result.average is some(rounded) {
    (2 * rounded - 1) * result.barnacles
      <= 2 * colony.barnacles.sum(one => one.appraisal.score())
      < (2 * rounded + 1) * result.barnacles
  }

  count = colony.barnacles.size
  total: Int = colony.barnacles.sum(one => one.appraisal.score())
  Figures {
    barnacles: count,
    early: colony.barnacles.count(one => one.reserve.mood() == :fresh),
    middling: colony.barnacles.count(one => one.reserve.mood() == :tiring),
    late: colony.barnacles.count(one => one.reserve.mood() == :desperate),
    average: if count > 0 { (2 * total + count) / (2 * count) } else { none },
  }
}

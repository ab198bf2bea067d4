import ./appraisal { Appraisal }
import ./colony { Barnacle, Spot }
import ./reserve { Energy, Reserve, Score }

// A barnacle for each of these, which settled with that energy on a spot with that score.
pub fn colony_of(choices: [(Energy, Score)]) -> Colony {
  var home = Colony()
  for id, (energy, texture) in choices {
    expect home.attach(Barnacle {
      id,
      spot: Spot { x: id % 40 * 100 - 2000, y: id / 40 * 100 - 2000 },
      reserve: Reserve(energy, 0),
      appraisal: Appraisal { texture },
    })
  }

  home
}

test "a bare stone has no average" {
  expect Figures.of(Colony())
    == Figures { barnacles: 0, early: 0, middling: 0, late: 0, average: none }
}

test "barnacles are grouped by the energy that they settled with" {
  home = colony_of([(6000, 90), (3421, 60), (3420, 50), (1681, 30), (2500, 20), (1680, 1)])
  expect Figures.of(home) == Figures { barnacles: 6, early: 2, middling: 3, late: 1, average: 42 }
}

test "an average goes to the nearest whole number, and a half goes up" {
  expect Figures.of(colony_of([(0, 40), (0, 41)])).average == 41
  expect Figures.of(colony_of([(0, 41), (0, 42)])).average == 42
  expect Figures.of(colony_of([(0, 40), (0, 40), (0, 41)])).average == 40
}

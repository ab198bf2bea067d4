import shading { Vec2 }
import ../rules/figures { Figures }
import ../sea/portrait { Outline, Stage }
import ../sea/pumice { point_of }
import ../sea/sea { Sea, run_for, send_off }

fn about(stage: Stage, energy: reserve.Energy) -> Text {
  on(Portrait {
    stage,
    reserve: Reserve(energy, 100),
    outline: Outline { at: Vec2.zero(), radius: 1 },
  })
}

test "a lonely spot puts off a fresh larva, and tempts a tired one" {
  lonely = Appraisal { texture: 40 }
  expect about(:exploring(lonely, true), 5000) == "Nobody here to breed with."
  expect about(:exploring(lonely, true), 2400) == "This might do."
}

test "a walker names what's wrong with a spot" {
  expect about(:exploring(Appraisal { crowding: 100 }, false), 1) == "There's no room here."
  expect about(:exploring(Appraisal { texture: 45, crowding: 40 }, true), 5000)
    == "Too cramped here."
  expect about(:exploring(Appraisal { company: 35 }, true), 5000) == "Too smooth to grip."
}

test "a larva that has just landed on rough pumice doesn't call it smooth" {
  var sea = Sea(1, 1.6), landed = 0
  for _ in 0..10 { sea.step() }
  for id, larva in sea.population.larvae {
    :exploring(walk) = larva.activity else continue
    ground = sea.raft.stones[walk.stone].pumice
    if walk.ticks > 10 or ground.roughness(point_of(walk.spot)) < 0.9 { continue }
    expect on(portrait.of(id, sea)) != "Too smooth to grip."
    landed += 1
  }

  expect landed > 0
}

test "each ending has its words" {
  expect about(:settled(Appraisal { texture: 45, company: 25 }, mates: 1), 5000)
    == "It chose early, and chose well. It has 1 mate in reach."
  expect about(:settled(Appraisal {}, mates: 0), 500)
    == "It left it late, and took what it could get. It has no mate in reach."
  expect on(none) == "Lost. It never found its place."
}

test "an early settler is praised from a score of 50" {
  expect about(:settled(Appraisal { texture: 24, company: 25 }, mates: 1), 5000)
    == "It chose early, and was easily pleased. It has 1 mate in reach."
  expect about(:settled(Appraisal { texture: 25, company: 25 }, mates: 1), 5000)
    == "It chose early, and chose well. It has 1 mate in reach."
}

test "a settler's words go by when it chose, and an early one's by its spot too" (
  spot: Appraisal,
  energy: reserve.Energy,
  mates: u8,
  outline: Outline?,
) {
  words = on(Portrait { stage: :settled(spot, mates), reserve: Reserve(energy, 100), outline })
  is_early = energy > 3420
  expect words.starts_with("It chose early, and chose well. ") == (is_early and spot.score() >= 50)
  expect words.starts_with("It chose early, and was easily pleased. ")
    == (is_early and spot.score() < 50)
  expect words.starts_with("It looked a while, and made a fair choice. ") == (1680 < energy <= 3420)
  expect words.starts_with("It left it late, and took what it could get. ") == (energy <= 1680)
}

test "the log counts a barnacle as early, middling or late just as its card tells it" {
  for energy in 0..=6000 {
    words = about(:settled(Appraisal {}, mates: 0), energy)
    counted = Figures.of(figures.colony_of([(energy, 0)]))
    expect counted.early == Int(words.starts_with("It chose early"))
    expect counted.middling == Int(words.starts_with("It looked a while"))
    expect counted.late == Int(words.starts_with("It left it late"))
  }
}

test "a barnacle that was told to stick is neither praised nor blamed" (
  spot: Appraisal,
  energy: reserve.Energy,
) {
  afloat = Outline { at: Vec2.zero(), radius: 1 }
  told = Portrait {
    stage: :settled(spot, 0),
    reserve: Reserve(energy, 100),
    outline: afloat,
    was_told: true,
  }

  expect on(told) == "You chose its spot. It has no mate in reach."
  expect on(Portrait { ..told, stage: :settled(spot, 2) })
    == "You chose its spot. It has 2 mates in reach."
  expect on(Portrait { ..told, outline: none }) == "You chose its spot. Its stone has sailed on."
}

test "only the barnacle that was told to stick says so, even after its stone has sailed on" {
  set_time_limit(2m)
  var sea = Sea(1, 1.6)
  run_for(edit sea, 5)
  expect sea.stick(444)
  run_for(edit sea, 60)
  ids = sea.population.colonies.flat_map(home => home.barnacles.map(one => one.id))
  expect ids.filter(id => on(portrait.of(id, sea)).contains("You chose")) == [444]

  send_off(edit sea, 3)
  while sea.raft.stone(3) is not none { sea.step() }
  expect on(portrait.of(444, sea)) == "You chose its spot. Its stone has sailed on."
}

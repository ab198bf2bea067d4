fn newborn(x: Coordinate, y: Coordinate) -> Barnacle {
  Barnacle { id: 0, spot: Spot { x, y }, reserve: Reserve(3000, 80), appraisal: Appraisal {} }
}

test "a newcomer may touch a shell, but not overlap it" {
  var colony = Colony()
  expect colony.attach(newborn(0, 0))
  expect not colony.attach(newborn(0, 0))
  expect not colony.attach(newborn(83, 0))
  expect colony.attach(newborn(84, 0))
}

test "a shell grows until it meets its neighbor, or reaches the largest size" {
  var colony = Colony()
  expect colony.attach(newborn(0, 0)) and colony.attach(newborn(90, 120))
  expect colony.attach(newborn(-900, 0))
  for _ in 0..300 {
    colony.grow(0)
    colony.grow(2)
  }

  colony.grow(1)
  expect colony.barnacles.map(barnacle => barnacle.radius) == [108, 42, 170]
}

test "a mate has to be within reach, and a barnacle isn't its own" {
  var colony = Colony()
  expect colony.attach(newborn(0, 0))
  expect colony.count_mates(Spot { x: 0, y: 0 }, newborn_radius) == 0
  expect colony.count_mates(Spot { x: 213, y: 0 }, newborn_radius) == 1
  expect colony.count_mates(Spot { x: 214, y: 0 }, newborn_radius) == 0
}

test "a larva's standard falls in step with its energy" {
  var reserve = Reserve(full_energy, 90)
  expect reserve.standard() == 90
  reserve.spend(2000)
  expect reserve.standard() == 60
  reserve.spend(9000)
  expect reserve.energy == 0 and reserve.standard() == 0
}

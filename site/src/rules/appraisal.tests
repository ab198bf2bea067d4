const bare = Senses { roughness: 60, mates: 0, footprints: 0, room: 100 }

test "texture, company and footprints each add to a spot's score" {
  expect appraise(bare).score() == 27
  expect appraise(Senses { ..bare, mates: 1 }).score() == 52
  expect appraise(Senses { ..bare, footprints: 4 }).score() == 35
  expect appraise(Senses { roughness: 100, mates: 3, footprints: 50, room: 100 }).score() == 100
}

test "a few neighbors are better than none, and better than a crush" {
  few = appraise(Senses { ..bare, mates: 3 })
  crush = appraise(Senses { ..bare, mates: 7, room: 30 })
  expect (few.score(), crush.score()) == (62, 5)
}

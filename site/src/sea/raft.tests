import ./dice { Dice }
import ./pumice { Pumice }

fn two_stones() -> Raft {
  var raft = Raft(), luck = Dice(3)
  raft.stones.push(Stone { id: 0, pumice: Pumice(10, edit luck), at: vec2(-40, 0) })
  raft.stones.push(Stone { id: 1, pumice: Pumice(10, edit luck), at: vec2(0, 0) })
  raft
}

fn run_for(edit raft: Raft, seconds: Int) {
  for _ in 0..seconds * 60 { raft.step(Current(1.6)) }
}

test "the point that's held follows the pointer" {
  var raft = two_stones()
  raft.grab(vec2(5, 3))
  raft.drag(vec2(30, -20))
  run_for(edit raft, 2)
  expect (raft.stones[1].to_sea(vec2(5, 3)) - vec2(30, -20)).length() < 0.5
  expect (raft.stones[0].at - vec2(-40, 0)).length() < 2
}

test "open water gives nothing to hold" {
  var raft = two_stones()
  raft.grab(vec2(-20, 0))
  expect raft.held() is none
}

test "a press takes the stone that's on top, and not one that's rising out of sight" {
  var raft = two_stones(), luck = Dice(4)
  raft.stones.push(Stone { id: 2, pumice: Pumice(15, edit luck), at: vec2(14, 0), depth: 1 })
  expect raft.stone_at(vec2(7, 0))?.id == 1
  expect raft.stone_at(vec2(20, 0)) is none
}

test "a dragged stone shoves another out of its way" {
  var raft = two_stones()
  raft.grab(vec2(-40, 0))
  raft.drag(vec2(0, 0))
  run_for(edit raft, 3)
  expect raft.stones[0].at.length() < 1 and raft.stones[1].at.length() > 16
}

test "a stone that's left outside the window floats back" {
  var raft = two_stones()
  raft.grab(vec2(8, 0))
  raft.drag(vec2(900, 700))
  run_for(edit raft, 3)
  raft.let_go()
  run_for(edit raft, 12)
  expect raft.stones[1].at.x.abs() < 72 and raft.stones[1].at.y.abs() < 42
}

fn expect_edges_apart(raft: Raft) {
  for index, a in raft.stones {
    for b in raft.stones[..index] {
      for k in 0..63 {
        outward = shading.direction(F32(k) / 10)
        expect b.outside(a.to_sea(outward * a.pumice.rim(outward))) > 0
      }
    }
  }
}

// The first of a row of stones is being pulled through the rest.
fn ramming(count: Size) -> Raft {
  var raft = two_stones(), luck = Dice(4)
  for id in 2..count {
    raft.stones.push(Stone { id, pumice: Pumice(10, edit luck), at: vec2(F32(id - 1) * 23, 0) })
  }

  raft.grab(vec2(-40, 0))
  raft.drag(vec2(900, 0))
  raft
}

test "stones that are rammed at top speed don't ride over each other" {
  var raft = ramming(each(5, 8))
  for _ in 0..120 {
    raft.step(Current(3))
    expect_edges_apart(raft)
  }

  // They give way, and don't just jam.
  expect raft.stones[0].at.x > 40
}

test "when the bumps give up, stones stop short of each other, and can be pulled free" {
  var raft = ramming(8)
  for _ in 0..30 { raft.step(Current(30)) }

  most_rounds = each(1, 2, 3)
  var jams = 0
  for _ in 0..120 {
    raft.step(Current(30), most_rounds: most_rounds)
    expect_edges_apart(raft)
    if raft.stones[0].velocity == Vec2.zero() { jams += 1 }
  }

  raft.drag(vec2(-90, 0))
  for _ in 0..240 { raft.step(Current(30)) }
  expect jams > 0 and raft.stones[0].at.x < -85
}

test "a stone that comes up right under another works its way out, even from a jam" {
  var raft = two_stones(), luck = Dice(4)
  raft.stones.push(Stone { id: 2, pumice: Pumice(15, edit luck), at: vec2(0, 0), depth: 1 })
  raft.step(Current(1.6), most_rounds: 1)
  expect raft.stones[1].at == vec2(0, 0) and raft.stones[2].depth == 1
  expect raft.stones[2].at.length() > 3

  run_for(edit raft, 3)
  expect raft.stones[2].depth == 0
  expect_edges_apart(raft)
}

// The proof that stones stay apart trusts `reach`, which looks at only seven points of the edge.
test "a stone never sticks out past its reach by half of the cushion" (seed: u16) {
  var luck = Dice(seed)
  for _ in 0..20 {
    shape = pumice.lumpiest(pumice.largest_radius, edit luck)
    lump = Stone { id: 0, pumice: shape, at: luck.scatter(50), facing: luck.direction() }
    toward = luck.direction()
    allowed = lump.berth().reach(toward) + (cushion - slack) / 2
    for k in 0..315 {
      outward = shading.direction(F32(k) / 50)
      expect (lump.to_sea(outward * shape.rim(outward)) - lump.at).dot(toward) < allowed
    }
  }
}

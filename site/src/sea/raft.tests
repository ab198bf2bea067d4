import ./dice { Dice }
import ./pumice { Pumice }

fn two_stones() -> Raft {
  var raft = Raft(), luck = Dice(3)
  raft.stones.push(Stone { id: 0, pumice: Pumice(10, edit luck), at: vec2(-40, 0) })
  raft.stones.push(Stone { id: 1, pumice: Pumice(10, edit luck), at: vec2(0, 0) })
  raft
}

fn run_for(edit raft: Raft, seconds: Int) {
  for _ in 0..seconds * 60 { raft.step(Current(1.6)) }
}

test "the point that's held follows the pointer" {
  var raft = two_stones()
  raft.grab(vec2(5, 3))
  raft.drag(vec2(30, -20))
  run_for(edit raft, 2)
  expect (raft.stones[1].to_sea(vec2(5, 3)) - vec2(30, -20)).length() < 0.5
  expect (raft.stones[0].at - vec2(-40, 0)).length() < 2
}

test "open water gives nothing to hold" {
  var raft = two_stones()
  raft.grab(vec2(-20, 0))
  expect raft.held() is none
}

test "a dragged stone shoves another out of its way" {
  var raft = two_stones()
  raft.grab(vec2(-40, 0))
  raft.drag(vec2(0, 0))
  run_for(edit raft, 3)
  expect raft.stones[0].at.length() < 1 and raft.stones[1].at.length() > 16
}

test "a stone that's left outside the window floats back" {
  var raft = two_stones()
  raft.grab(vec2(8, 0))
  raft.drag(vec2(900, 700))
  run_for(edit raft, 3)
  raft.let_go()
  run_for(edit raft, 12)
  expect raft.stones[1].at.x.abs() < 72 and raft.stones[1].at.y.abs() < 42
}

test "stones that are rammed at top speed don't ride over each other" {
  var raft = two_stones(), luck = Dice(4)
  for id in 2..5 {
    raft.stones.push(Stone { id, pumice: Pumice(10, edit luck), at: vec2(F32(id - 1) * 23, 0) })
  }

  raft.grab(vec2(-40, 0))
  raft.drag(vec2(900, 0))
  for _ in 0..120 {
    raft.step(Current(3))
    for index, a in raft.stones {
      for b in raft.stones[..index] {
        for k in 0..63 {
          outward = shading.direction(F32(k) / 10)
          expect b.outside(a.to_sea(outward * a.pumice.rim(outward))) > 0
        }
      }
    }
  }
}

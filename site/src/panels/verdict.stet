// Puts a larva's progress into words.
import ../rules/appraisal { Appraisal }
import ../rules/reserve { Reserve }
import ../sea/portrait { Portrait }

// An early settler is only praised for a spot that scored this much.
const good_score = 50

// These go with the colors that a larva is drawn in: gold, coral and violet.
table Mood  | while_drifting: Str                               | once_settled: Str {
  fresh     | "Fresh, and holding out for somewhere excellent." | "It chose early, and chose well."
  tiring    | "Tiring, and ready to be reasonable."             | "It looked a while, and made a fair choice."
  desperate | "Nearly spent. Almost anywhere will do."          | "It left it late, and took what it could get."
}

fn mood(reserve: Reserve) -> Mood {
  if reserve.share_left() > 0.57 { return :fresh }
  if reserve.share_left() > 0.28 { :tiring } else { :desperate }
}

pub fn on(subject: Portrait?) -> Text {
  Portrait { stage, reserve, outline } = subject else return "Lost. It never found its place."
  match stage {
    :drifting => mood(reserve).while_drifting
    :exploring(spot) => opinion(spot, reserve)
    :settled(spot, _) if outline is none => "{choice(spot, reserve)} Its stone has sailed on."
    :settled(spot, 0) => "{choice(spot, reserve)} It has no mate in reach."
    :settled(spot, mates) =>
      "{choice(spot, reserve)} It has {mates.with_noun("mate", "mates")} in reach."
  }
}

fn choice(spot: Appraisal, reserve: Reserve) -> Text {
  if mood(reserve) == :fresh and spot.score() < good_score {
    return "It chose early, and was easily pleased."
  }

  mood(reserve).once_settled
}

fn opinion(spot: Appraisal, reserve: Reserve) -> Text {
  if not spot.has_room() { return "There's no room here." }
  if spot.score() >= reserve.standard() { return "This might do." }
  if spot.crowding > 25 { return "Too cramped here." }
  if spot.texture < 25 { return "Too smooth to grip." }
  if spot.company == 0 { return "Nobody here to breed with." }
  if spot.footprints < 10 {
    "Too few others have walked here."
  } else {
    "Good, but it hopes for better."
  }
}

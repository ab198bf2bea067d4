// Puts a larva's progress into words.
import ../rules/appraisal { Appraisal }
import ../rules/reserve { Mood, Reserve }
import ../sea/portrait { Portrait }
import ../sea/sea { Sea }

// An early settler is only praised for a spot that scored this much.
const good_score = 50

table while_drifting(mood: Mood) -> Str {
  :fresh     => "Fresh, and holding out for somewhere excellent."
  :tiring    => "Tiring, and ready to be reasonable."
  :desperate => "Nearly spent. Almost anywhere will do."
}

table once_settled(mood: Mood) -> Str {
  :fresh     => "It chose early, and chose well."
  :tiring    => "It looked a while, and made a fair choice."
  :desperate => "It left it late, and took what it could get."
}

pub fn on(subject: Portrait?) -> Text {
  Portrait { stage, reserve, outline, was_told } =
    subject else return "Lost. It never found its place."
  match stage {
    :drifting => while_drifting(reserve.mood())
    :exploring(_, false) => "There's no room here."
    :exploring(spot, true) => opinion(spot, reserve)
    :settled(spot, _) if outline is none =>
      "{choice(spot, reserve, was_told)} Its stone has sailed on."
    :settled(spot, 0) => "{choice(spot, reserve, was_told)} It has no mate in reach."
    :settled(spot, mates) =>
      "{choice(spot, reserve, was_told)} It has {mates.with_noun("mate", "mates")} in reach."
  }
}

// A walker's card says that there's no room exactly when it can't be told to stick.
pub proof fn says_why_it_cannot_stick(sea: Sea, id: Int) {
  require sea.population.larvae.get(id) is some(larva) and larva.is_exploring()
  claim (on(portrait.of(id, sea)) == "There's no room here.") == not sea.population.can_stick(id)
}

fn choice(spot: Appraisal, reserve: Reserve, was_told: Bool) -> Text {
  if was_told { return "You chose its spot." }
  if reserve.mood() == :fresh and spot.score() < good_score {
    return "It chose early, and was easily pleased."
  }

  once_settled(reserve.mood())
}

fn opinion(spot: Appraisal, reserve: Reserve) -> Text {
  if spot.score() >= reserve.standard() { return "This might do." }
  if spot.crowding > 25 { return "Too cramped here." }
  if spot.texture < 25 { return "Too smooth to grip." }
  if spot.company == 0 { return "Nobody here to breed with." }
  if spot.footprints < 10 {
    "Too few others have walked here."
  } else {
    "Good, but it hopes for better."
  }
}

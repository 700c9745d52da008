// What the page has to say of your latest stroke.
import ./game { Forecast }
import ./plan/effects { Effects }
import ./rules/network { Lane }
import ./town/names
import ./town/town { Town }

pub type Report = held(List<Lane>, Forecast) | made(Effects) | dropped

table Tense | goes: Str  | stays: Str   | turns: Str   | gains: Str   | loses: Str {
  would     | "would go" | "would stay" | "would turn" | "would gain" | "would lose"
  past      | "went"     | "stayed"     | "turned"     | "gained"     | "lost"
}

// `visited` is the house whose card is open.
pub fn Report.sentences(self, town: Town, visited: Size?) -> List<Text> {
  match self {
    :held(_, :granted(effects)) => tell(effects, town, visited, :would)
    :held(_, :refused(refusal)) => [refusal.explanation(town, verdict: "Would be refused")]
    :made(effects) => tell(effects, town, visited, :past)
    :dropped => ["Stroke dropped. It changed nothing."]
  }
}

// The house that the sentences name as losing most.
pub fn Report.worst_hit(self) -> Size? {
  match self {
    :held(_, :granted(effects)) | :made(effects) => effects.worst_hit
    :held(_, :refused(_)) | :dropped => none
  }
}

fn tell(effects: Effects, town: Town, visited: Size?, tense: Tense) -> List<Text> {
  (before, after) = (effects.before, effects.after)
  var sentences: List<Text> = [
    "Average detour {change(before.average_detour(), after.average_detour(), tense)}.",
    "{counted(effects.turned.size, "other street")} {tense.turns}.",
    "{fortunes(effects, tense)}.",
  ]

  if effects.worst_hit is some(house) {
    (who, loss) = (names.address_of(town, house), effects.rise(house).with_commas())
    sentences.push("{who} {tense.loses} most, by {loss} m.")
  }

  if visited is some(house) {
    detour = change(before.detours[house], after.detours[house], tense)
    sentences.push("{names.address_of(town, house)}'s detour {detour}.")
  }

  sentences
}

fn change(before: Int, after: Int, tense: Tense) -> Text {
  if before == after { return "{tense.stays} at {before.with_commas()} m" }
  "{tense.goes} from {before.with_commas()} m to {after.with_commas()} m"
}

fn fortunes(effects: Effects, tense: Tense) -> Text {
  losers = if effects.losers == 0 { "none" } else { effects.losers.with_commas()[..] }
  "{counted(effects.gainers, "house")} {tense.gains}, and {losers} {tense.loses}"
}

fn counted(count: Size, noun: Str) -> Text {
  match count {
    0 => "No {noun}"
    1 => "1 {noun}"
    else => "{count.with_commas()} {noun}s"
  }
}

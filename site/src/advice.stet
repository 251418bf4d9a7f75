// The line of advice above the piers.
import ./cut
import ./harbor { Harbor, Party, Split }
import ./pace { Pace }
import ./warning { Warning }
import ./way { Choice }

pub fn line(today: Harbor, proposal: Split?, wrong_turn: Choice?, clock_pace: Pace) -> Text {
  if proposal is some(split) { return verdict(today, split) }
  if wrong_turn is some(choice) { return "Since {choice.equation()}, somebody has to wait." }
  if not today.has_launched() {
    return "Slice a party where both sides fill a boat. The clock starts when you do."
  }

  if today.is_deserted() { return "That's everybody for today." }
  if today.piers.all(pier => pier is none) { return "Skipping ahead to the next coach…" }
  if clock_pace == :hurried { return "Nobody can sail. Skipping ahead…" }
  "Keep the right sizes in harbor for the parties still to come."
}

fn verdict(today: Harbor, split: Split) -> Text {
  party = today.party_on(split.pier) else panic("a proposal always has a party")
  (left, right) = cut.sides(today, party.size, split.cut)
  sum = "{party.size} = {left.people} + {right.people}"
  match [left, right].filter_map(side => side.problem()) {
    [] => "{sum} {consequence(warning.of(today, split))}"
    [first, second] if first != second => "{sum} can't sail. {first} {second}"
    [first, ..] => "{sum} can't sail. {first}"
  }
}

fn consequence(warned: Warning) -> Text {
  if warned == Warning {} { return "fills two boats, and strands nobody who's waiting." }
  blame: Text = if warned.stranded.is_empty() {
    "fills two boats."
  } else {
    "would leave {names(warned.stranded, "the")} without a pair."
  }

  match warned.stuck.size {
    0 => blame
    1 => "{blame} {names(warned.stuck, "The")} still has no pair."
    else => "{blame} {names(warned.stuck, "The")} still have no pair."
  }
}

// `article` is "the", or "The" to begin a sentence.
fn names(parties: [Party], article: Str) -> Text {
  match parties.map(party => party.size) {
    [only] => "{article} {only}"
    [first, last] => "{article} {first} and the {last}"
    [first, second, last] => "{article} {first}, the {second} and the {last}"
    else => "{parties.size} parties"
  }
}

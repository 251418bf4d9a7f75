// The line of advice above the piers.
import ./cut
import ./harbor { Harbor, Split }
import ./pace { Pace }
import ./warning

pub fn line(today: Harbor, proposal: Split?, clock_pace: Pace) -> Text {
  if proposal is some(split) { return verdict(today, split) }
  if not today.has_launched() {
    return "Slice a party where both sides fill a boat. The clock starts when you do."
  }

  if today.is_deserted() { return "That's everybody for today." }
  if today.piers.all(pier => pier is none) { return "Skipping ahead to the next coach…" }
  if clock_pace == :hurried { return "Nobody can sail. Skipping ahead…" }
  "Keep the right sizes in harbor for the parties still to come."
}

fn verdict(today: Harbor, split: Split) -> Text {
  party = today.party_on(split.pier) else panic("a proposal always has a party")
  (left, right) = cut.sides(today, party.size, split.cut)
  sum = "{party.size} = {left.people} + {right.people}"
  match [left, right].filter_map(side => side.problem()) {
    [] => "{sum} {consequence(today, split)}"
    [first, second] if first != second => "{sum} can't sail. {first} {second}"
    [first, ..] => "{sum} can't sail. {first}"
  }
}

fn consequence(today: Harbor, split: Split) -> Text {
  parties = warning.stranded_by(today, split)
  if parties.is_empty() { return "fills two boats, and strands nobody who's waiting." }
  names = parties.map(party => "the {party.size}").join(" and ")
  "would leave {names} without a pair."
}

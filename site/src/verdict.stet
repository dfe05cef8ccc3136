// Says what two people are to each other, and why.
import ./ancestry { Id }
import ./blood { Bond }
import ./cousins { Span }
import ./family { Family, you }
import ./kinship { Kinship, Stretch }
import ./route
import ./terms { Term, ordinal, removed }
import ./wording { both, capitalized, describe, whose }

// One line of the arithmetic behind a cousin term.
pub data Figure { label: Text, value: Text }

pub data Verdict {
  // The words before the term, such as "She is your".
  lead: Text,
  term: Text,
  in_return: Text,
  reasons: List<Text>,
  figures: List<Figure>,
}

pub fn of(family: Family, viewer: Id, target: Id) -> Verdict {
  require viewer != target

  found = kinship.between(family, viewer, target)
  owner = if viewer == you {
    Text(family.people[target].sex.possessive)
  } else {
    whose(family, target)
  }

  // Under "uncle", the arithmetic of a second tie as step-cousins would seem to contradict it.
  counted = found.first_where(tie => tie.term is :blood(_, _)) else found.first()
  back = route.text(family, route.between(family, target, viewer))
  Verdict {
    lead: "{subject(family, target)} {whose(family, viewer)}",
    term: route.text(family, route.between(family, viewer, target)),
    in_return: "{capitalized(describe(family, viewer))} {to_be(viewer)} {owner} {back}.",
    reasons: reasons(family, target, found),
    figures: counted.map(tie => figures(family, viewer, target, tie.term)) else [],
  }
}

fn to_be(id: Id) -> Text {
  if id == you { "are" } else { "is" }
}

fn subject(family: Family, id: Id) -> Text {
  person = family.people[id]
  if id == you { return "You are" }
  if not person.name.is_empty() { return "{person.name} is" }
  person.sex.pick("She is", "He is", "They are")
}

fn reasons(family: Family, target: Id, found: [Kinship]) -> List<Text> {
  var lines = List<Text>()
  if found.is_empty() { lines.push("English has no everyday word for this.") }
  if not found.any(one => one.term is :blood(_, _)) { lines.push("No blood tie has come up.") }
  for at, one in found {
    if at > 0 {
      lines.push(
        "A second tie gives the term “{one.term.text(family.people[target].sex)}” as well."
      )
    }

    lines.append(
      if one.term is :blood(_, _) {
        by_blood(family, one.stretches[0])
      } else {
        by_marriage(family, one)
      }
    )
  }

  lines
}

fn by_blood(family: Family, stretch: Stretch) -> List<Text> {
  span = stretch.blood.span
  if span.is_direct() {
    return ["It’s a direct line of {generations(span.up + span.down)}."]
  }

  names = stretch.blood.ancestors.map(id => describe(family, id))
  ancestors = if names.size == 1 { "ancestor is" } else { "ancestors are" }
  var lines: List<Text> = ["The nearest shared {ancestors} {listed(names)}."]
  if bond_note(stretch.blood.bond) is some(note) { lines.push(note) }
  lines
}

fn bond_note(bond: Bond) -> Text? {
  if bond.times > 1 {
    siblings = if bond.is_half { "half-siblings" } else { "siblings" }
    return "The tie runs through {bond.times} pairs of {siblings}."
  }

  if bond.is_half {
    "It’s “half” because the tie runs through one ancestor, and not a couple."
  } else {
    none
  }
}

fn by_marriage(family: Family, found: Kinship) -> List<Text> {
  couples = found.marriages.map(fact => both(family, fact.one, fact.other)).join(", and of ")
  var lines: List<Text> = ["The link is the marriage of {couples}."]
  if found.term is :step(span) and span.up + span.down > 1 {
    lines.push("“Step” counts a stepparent as though they were a parent.")
  }

  lines
}

fn figures(family: Family, viewer: Id, target: Id, term: Term) -> List<Figure> {
  span: Span = match term {
    :blood(counted, _) | :step(counted) => counted
    else => return []
  }

  cousins = span.cousins() else return []
  (fewer, more) = (min(span.up, span.down), max(span.up, span.down))
  [
    Figure { label: "Up from {describe(family, viewer)}", value: generations(span.up) },
    Figure { label: "Down to {object(family, target)}", value: generations(span.down) },
    Figure { label: "Fewer, less one: {fewer} − 1", value: "{ordinal(cousins.degree)} cousins" },
    Figure { label: "Difference: {more} − {fewer}", value: removed(cousins.removal) },
  ]
}

fn object(family: Family, id: Id) -> Text {
  if id == you { "you" } else { family.people[id].sex.object }
}

fn generations(count: Int) -> Text { count.with_noun("generation", "generations") }

fn listed(names: [Text]) -> Text {
  if names.size <= 2 { return names.join(" and ") }
  "{names[..names.size - 1].join(", ")} and {names[names.size - 1]}"
}

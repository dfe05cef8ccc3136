// Says what two people are to each other, and why.
import ./ancestry { Id }
import ./blood { Bond }
import ./cousins { Span, both_people_agree, nearest_ancestor }
import ./doubts { missing_marriages }
import ./family { Family, you }
import ./kinship { Kinship, Stretch }
import ./route
import ./terms { Term, are_cousins, degree_and_removal, ordinal, removed }
import ./wording { both, capitalized, describe, listed, whose }

// One line of the arithmetic behind a cousin term.
pub data Figure { label: Text, value: Text }

pub data Verdict {
  // The words before the term, such as "She is your".
  lead: Text,
  term: Text,
  in_return: Text,
  reasons: List<Text>,
  figures: List<Figure>,
}

pub fn of(family: Family, viewer: Id, target: Id) -> Verdict {
  require viewer != target
  spec nearest = nearest_ancestor(family.pedigree.parents, viewer, target)?.span

  // Cousins are given one degree and removal both ways, from their nearest shared ancestor.
  claim if nearest is some(span) and are_cousins(span) and not family.are_married(viewer, target) {
    result.term.ends_with(degree_and_removal(span))
      and result.in_return.ends_with("{degree_and_removal(span)}.")
  }

  claim if nearest is some(span) { work_out(result.figures, span) }

  found = kinship.between(family, viewer, target)
  owner = if viewer == you {
    Text(family.people[target].sex.possessive)
  } else {
    whose(family, target)
  }

  (term, back) = terms_both_ways(family, viewer, target)
  Verdict {
    lead: "{subject(family, target)} {whose(family, viewer)}",
    term,
    in_return: "{capitalized(describe(family, viewer))} {to_be(viewer)} {owner} {back}.",
    reasons: reasons(family, viewer, target, found),
    figures: counted_span(found).map(span => figures(family, viewer, target, span)) else [],
  }
}

// Whether the figures are the arithmetic for that span. Closer kin than cousins have none.
spec fn work_out(shown: [Figure], span: Span) -> Bool {
  if not are_cousins(span) { return shown.is_empty() }
  shown is [up, down, degree, removal]
    and up.value == generations(span.up)
    and down.value == generations(span.down)
    and degree.value == "{ordinal(min(span.up, span.down) - 1)} cousins"
    and removal.value == removed((span.up - span.down).abs())
}

pub fn terms_both_ways(family: Family, viewer: Id, target: Id) -> (Text, Text) {
  require viewer != target
  spec nearest = nearest_ancestor(family.pedigree.parents, viewer, target)?.span
  claim if nearest is some(span) and are_cousins(span) and not family.are_married(viewer, target) {
    result.0.ends_with(degree_and_removal(span)) and result.1.ends_with(degree_and_removal(span))
  }

  proof both_people_agree(family.pedigree.parents, viewer, target)
  (route.term(family, viewer, target), route.term(family, target, viewer))
}

pub fn to_be(id: Id) -> Text {
  if id == you { "are" } else { "is" }
}

fn subject(family: Family, id: Id) -> Text {
  person = family.people[id]
  if id == you { return "You are" }
  if not person.name.is_empty() { return "{person.name} is" }
  person.sex.pick("She is", "He is", "They are")
}

fn reasons(family: Family, viewer: Id, target: Id, found: [Kinship]) -> List<Text> {
  var lines = List<Text>()
  if found.is_empty() { lines.push(why_no_term(family, viewer, target)) }
  if not found.any(one => one.term is :blood(_, _)) { lines.push("No blood tie has come up.") }
  for at, one in found {
    if at > 0 {
      lines.push(
        "A second tie gives the term “{one.term.text(family.people[target].sex)}” as well."
      )
    }

    lines.append(
      if one.term is :blood(_, _) {
        by_blood(family, one.stretches[0])
      } else {
        by_marriage(family, one)
      }
    )
  }

  lines
}

fn why_no_term(family: Family, viewer: Id, target: Id) -> Text {
  missing = missing_marriages(family, viewer, target)
  if missing.is_empty() { return "English has no everyday word for this." }
  couples = missing.map(fact => "{both(family, fact.one, fact.other)} married").join(", and ")
  "There’s a word for this if {couples}, which hasn’t come up."
}

fn by_blood(family: Family, stretch: Stretch) -> List<Text> {
  span = stretch.blood.span
  if span.is_direct() {
    return ["It’s a direct line of {generations(span.up + span.down)}."]
  }

  names = stretch.blood.ancestors.map(id => describe(family, id))
  ancestors = if names.size == 1 { "ancestor is" } else { "ancestors are" }
  var lines: List<Text> = ["The nearest shared {ancestors} {listed(names)}."]
  if bond_note(stretch.blood.bond) is some(note) { lines.push(note) }
  lines
}

fn bond_note(bond: Bond) -> Text? {
  if bond.times > 1 {
    siblings = if bond.is_half { "half-siblings" } else { "siblings" }
    return "The tie runs through {bond.times} pairs of {siblings}."
  }

  if bond.is_half {
    "It’s “half” because the tie runs through one ancestor, and not a couple."
  } else {
    none
  }
}

fn by_marriage(family: Family, found: Kinship) -> List<Text> {
  couples = found.marriages.map(fact => both(family, fact.one, fact.other)).join(", and of ")
  var lines: List<Text> = ["The link is the marriage of {couples}."]
  if found.term is :step(span) and span.up + span.down > 1 {
    lines.push("“Step” counts a stepparent as though they were a parent.")
  }

  lines
}

// Blood comes first. Under "uncle", the arithmetic of a tie as step-cousins would contradict it.
fn counted_span(found: [Kinship]) -> Span? {
  for tie in found {
    if tie.term is :blood(span, _) { return span }
  }

  if found.first()?.term is some(:step(span)) { span } else { none }
}

fn figures(family: Family, viewer: Id, target: Id, span: Span) -> List<Figure> {
  claim work_out(result, span)

  cousins = span.cousins() else return []
  (fewer, more) = (min(span.up, span.down), max(span.up, span.down))
  [
    Figure { label: "Up from {describe(family, viewer)}", value: generations(span.up) },
    Figure { label: "Down to {object(family, target)}", value: generations(span.down) },
    Figure { label: "Fewer, less one: {fewer} − 1", value: "{ordinal(cousins.degree)} cousins" },
    Figure { label: "Difference: {more} − {fewer}", value: removed(cousins.removal) },
  ]
}

fn object(family: Family, id: Id) -> Text {
  if id == you { "you" } else { family.people[id].sex.object }
}

fn generations(count: Int) -> Text { count.with_noun("generation", "generations") }

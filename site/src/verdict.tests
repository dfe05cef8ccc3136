import random
import ./blood_model { Expected, expected_tie }
import ./doubts
import ./kin_builder { child_of, parent_of }
import ./tangled { tangled_family }

test "in any family, what's said of two people matches the model, both ways" (seed: u64) {
  set_time_limit(120s)
  family = tangled_family(seed)
  for viewer in family.everyone()[..4] {
    for target in family.everyone() {
      if viewer != target { check_verdict(family, viewer, target) }
    }
  }
}

fn check_verdict(family: Family, viewer: Id, target: Id) {
  shown = of(family, viewer, target)
  tie = expected_tie(family, viewer, target)
  expect shown.reasons.has("No blood tie has come up.") == (tie is none)
  there = tie else {
    check_cousins_by_marriage(family, viewer, target, shown)
    return
  }

  back = expected_tie(family, target, viewer) else panic("a tie by blood goes both ways")

  term = there.term(family.people[target].sex)
  if family.knows(:married, viewer, target) {
    expect shown.reasons.has("A second tie gives the term “{term}” as well.")
  } else {
    owner = if viewer == you {
      Text(family.people[target].sex.possessive)
    } else {
      whose(family, target)
    }

    expect shown.term == term
    expect shown.in_return.ends_with(" {owner} {back.term(family.people[viewer].sex)}.")
  }

  expect shown.figures.map(figure => figure.value) == there.figures()
  named = shown.reasons.first_where(line => line.starts_with("The nearest shared")) else ""
  words = named.replace(",", "").replace(".", "")
  expect family.everyone().filter(id => words.words().list().has(describe(family, id)))
    == there.ancestors
}

// Step-cousins and cousins-in-law count the generations on both sides of the nearest marriage.
fn check_cousins_by_marriage(family: Family, viewer: Id, target: Id, shown: Verdict) {
  if not shown.term.contains("cousin") or shown.term.contains("’s") {
    expect shown.figures.is_empty()
    return
  }

  expect shown.in_return.ends_with(" {shown.term}.")
  var ways = List<((Int, Int), Text, List<Text>)>()
  for near in family.everyone() {
    for far in family.spouses(near) {
      mine = expected_tie(family, viewer, near) else continue
      theirs = expected_tie(family, far, target) else continue
      (up, down) = (mine.up + theirs.up, mine.down + theirs.down)
      if up < 2 or down < 2 { continue }
      distance = (up + down, min(up, down))
      whole = Expected { up, down, ancestors: [], is_half: false, times: 1 }
      if (mine.up > 0 and mine.down == 0) or (theirs.up == 0 and theirs.down > 0) {
        ways.push((distance, "step-{whole.term(:unstated)}", whole.figures()))
      } else if near == viewer or far == target {
        cousin = Expected { ..whole, is_half: mine.is_half or theirs.is_half }.term(:unstated)
        ways.push((distance, cousin.replace("cousin", "cousin-in-law"), []))
      }
    }
  }

  fewest = ways.map(way => way.0).min() else panic("no marriage makes them cousins")
  expect ways.has((fewest, shown.term, shown.figures.map(figure => figure.value)))
}

test "however the open marriages turn out, no term was denied or left unasked" (seed: u64) {
  set_time_limit(120s)
  known = tangled_family(seed)
  var rng = random.new(seed)
  var real = copy known
  for (one, other) in known.couples() {
    if rng.below(3) > 0 { real.record(:married, one, other) }
  }

  for viewer in known.everyone()[..4] {
    for target in known.everyone() {
      if viewer == target or kinship.between(real, viewer, target).is_empty() { continue }
      expect not of(known, viewer, target).reasons.has("English has no everyday word for this.")
      if viewer == you and kinship.between(known, you, target).is_empty() {
        expect doubts.marriage(known, target) is not none
      }
    }
  }
}

test "the random families have each kind of cousin" {
  var seen = Set<Text>()
  for seed in 0..100 {
    family = tangled_family(u64(seed))
    for one in family.everyone() {
      for other in 0..one {
        if expected_tie(family, one, other) is some(tie) { seen.add(tie.term(:female)) }
      }
    }
  }

  for bond in ["", "half-", "double "] {
    for cousin in [
      "first cousin",
      "second cousin",
      "first cousin once removed",
      "first cousin twice removed",
    ] {
      expect seen.has(bond + cousin)
    }
  }
}

test "a half-brother who's also a step-cousin has no cousin arithmetic" {
  var family = Family()
  (mother, father) = (parent_of(edit family, you, :female), parent_of(edit family, you, :male))
  grandmother = parent_of(edit family, father, :female)
  aunt = child_of(edit family, [grandmother], :female)
  brother = child_of(edit family, [mother], :male)
  his_father = parent_of(edit family, brother, :male)
  family.record(:married, aunt, his_father)

  shown = of(family, you, brother)
  expect shown.term == "half-brother" and shown.figures.is_empty()
  expect shown.reasons.has("A second tie gives the term “step-first cousin” as well.")
}

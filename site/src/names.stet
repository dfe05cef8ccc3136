// The names on a card. One that has several reads "Margaret / Peggy", and answers to each.
import unicode

const divider = " / "

pub fn each_of(card: Str) -> List<Str> {
  card.split_text(divider).filter(name => not name.is_empty())
}

// A phone types a curly apostrophe where a keyboard types a straight one.
fn key(name: Str) -> Text {
  unicode.name_key(unicode.words(name).join(" ").replace("’", "'"))
}

// An abbreviation is written with or without its stop.
fn are_same(one: Str, other: Str) -> Bool {
  (first, second) = (key(one), key(other))
  first == second or first.strip_suffix(".") == second or second.strip_suffix(".") == first
}

fn has(card: Str, name: Str) -> Bool { each_of(card).any(own => are_same(own, name)) }

// Whether both cards have the same names in the same order, so that those can't tell them apart.
pub fn are_alike(one: Str, other: Str) -> Bool {
  (mine, theirs) = (each_of(one), each_of(other))
  mine.size == theirs.size and every at in 0..mine.size { are_same(mine[at], theirs[at]) }
}

pub fn answers_to(card: Str, typed: Str) -> Bool {
  wanted = each_of(typed)
  not wanted.is_empty() and wanted.all(name => has(card, name))
}

// Whether both cards are named, with no name in common.
pub fn differ(one: Str, other: Str) -> Bool {
  not one.is_empty() and not other.is_empty() and not each_of(one).any(name => has(other, name))
}

// Whether `now` has all of `first` as it was written, and each name of `second` that's new to it.
pub spec fn are_kept(now: Str, first: Str, second: Str) -> Bool {
  if first.is_empty() { return now == second }
  now.starts_with(first)
    and every name in each_of(second) { has(first, name) or now.contains(name) }
}

pub fn combined(first: Str, second: Str) -> Text {
  claim are_kept(result, first, second)

  if first.is_empty() { return second }
  var all = Text(first)
  for name in each_of(second) {
    if has(first, name) { continue }
    spec before = all
    all.add("{divider}{name}")
    prove all.ends_with(name) and all.starts_with(before)
    prove all.contains(name)
  }

  all
}

// The English words for relationships.
import ./blood { Bond }
import ./cousins { Cousins, Span }
import ./words { Kin, Sex, Word }

pub type Term =
  | blood(span: Span, bond: Bond)
  | spouse
  | step(span: Span)
  | in_law(span: Span, is_half: Bool)
  | co_parent_in_law

// The same relationship, as the other person sees it.
pub fn Term.reversed(self) -> Term {
  match self {
    :blood(span, bond) => :blood(span.reversed(), bond)
    :step(span) => :step(span.reversed())
    :in_law(span, is_half) => :in_law(span.reversed(), is_half)
    :spouse | :co_parent_in_law => self
  }
}

// Whether a span makes two people cousins.
pub spec fn are_cousins(span: Span) -> Bool { span.up >= 2 and span.down >= 2 }

// The degree is the fewer generations less one, and the removal is the difference.
pub spec fn degree_and_removal(span: Span) -> Str {
  require are_cousins(span)

  degree = "{ordinal(min(span.up, span.down) - 1)} cousin"
  if span.up == span.down { degree } else { "{degree} {removed((span.up - span.down).abs())}" }
}

pub fn Term.text(self, sex: Sex) -> Text {
  claim if self is :blood(span, bond) and are_cousins(span) {
    result == "{multiple(bond.times)}{half(bond.is_half)}{degree_and_removal(span)}"
  }

  claim if self is :step(span) and are_cousins(span) { result == "step-{degree_and_removal(span)}" }

  match self {
    :blood(span, bond) => "{multiple(bond.times)}{half(bond.is_half)}{plain(span, sex)}"
    :spouse => noun(:spouse, sex)
    :step(span) if span.up <= 1 and span.down <= 1 => "step{plain(span, sex)}"
    :step(span) => "step-{plain(span, sex)}"
    :in_law(span, is_half) => "{half(is_half)}{in_law(span, sex)}"
    :co_parent_in_law => "co-{noun(:parent_in_law, sex)}"
  }
}

fn plain(span: Span, sex: Sex) -> Text {
  if span.cousins() is some(cousins) { return cousin(cousins, "cousin") }
  match (span.up, span.down) {
    (0, 0) => "self"
    (1, 0) => noun(:parent, sex)
    (0, 1) => noun(:child, sex)
    (1, 1) => noun(:sibling, sex)
    (up, 0) => greats(up - 2) + noun(:grandparent, sex)
    (0, down) => greats(down - 2) + noun(:grandchild, sex)
    (up, 1) => greats(up - 2) + noun(:aunt, sex)
    (_, down) => greats(down - 2) + noun(:niece, sex)
  }
}

fn in_law(span: Span, sex: Sex) -> Text {
  if span.cousins() is some(cousins) { return cousin(cousins, "cousin-in-law") }
  is_aunt_or_niece = min(span.up, span.down) == 1 and span.up != span.down
  if is_aunt_or_niece { "{plain(span, sex)} by marriage" } else { "{plain(span, sex)}-in-law" }
}

fn cousin(cousins: Cousins, word: Str) -> Text {
  start = "{ordinal(cousins.degree)} {word}"
  if cousins.removal == 0 { start } else { "{start} {removed(cousins.removal)}" }
}

fn noun(kin: Kin, sex: Sex) -> Text { Word { kin, sex }.text() }

fn half(is_half: Bool) -> Text {
  if is_half { "half-" } else { "" }
}

fn greats(count: Int) -> Text {
  if count <= 3 { "great-".repeat(count) } else { "{count}×-great-" }
}

table multiple(times: Int) -> Text {
  1    => ""
  2    => "double "
  3    => "triple "
  4    => "quadruple "
  else => "{times}-fold "
}

pub table removed(times: Int) -> Text {
  0    => "not removed"
  1    => "once removed"
  2    => "twice removed"
  3    => "three times removed"
  else => "{times} times removed"
}

const ordinals: List<Text> = [
  "first", "second", "third", "fourth", "fifth", "sixth", "seventh", "eighth", "ninth",
]

pub fn ordinal(number: Int) -> Text {
  require number > 0

  if ordinals.get(number - 1) is some(word) { return word }
  if number % 100 is 11..=13 { return "{number}th" }
  match number % 10 {
    1 => "{number}st"
    2 => "{number}nd"
    3 => "{number}rd"
    else => "{number}th"
  }
}

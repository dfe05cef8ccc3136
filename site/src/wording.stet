// How to speak of a person: by name, or else by the words that first led to them.
import unicode
import ./ancestry { Id }
import ./family { Family, you }
import ./words { Word }

pub fn describe(family: Family, id: Id) -> Text {
  person = family.people[id]
  origin = person.origin else return "you"
  if not person.name.is_empty() { return person.name }

  start = "{whose(family, origin.of)} {role(family, id)}"
  earlier = family.everyone().count(
    other => other < id
      and family.people[other].origin == origin
      and role(family, other) == role(family, id)
  )
  if earlier == 0 { start } else { "{start} (no. {earlier + 1})" }
}

fn role(family: Family, id: Id) -> Text {
  origin = family.people[id].origin else return ""
  Word { kin: origin.kin, sex: family.people[id].sex }.text()
}

pub fn whose(family: Family, id: Id) -> Text {
  if id == you { "your" } else { "{describe(family, id)}’s" }
}

pub fn both(family: Family, one: Id, other: Id) -> Text {
  "{describe(family, one)} and {describe(family, other)}"
}

pub fn capitalized(text: Str) -> Text {
  for first in text.chars {
    initial = "{first}"
    return unicode.upper(initial) + text[initial.size..]
  }

  ""
}

expect capitalized("élise’s son") == "Élise’s son"

// How to speak of a person: by name, or else by the words of their origin.
import unicode
import ./ancestry { Id }
import ./family { Family, you }
import ./names
import ./words { Word }

pub fn describe(family: Family, id: Id) -> Text {
  person = family.people[id]
  origin = person.origin else return "you"
  if person.name.is_empty() {
    return "{whose(family, origin.of)} {numbered_role(family, id)}"
  }

  if has_namesake(family, id) { "{person.name} ({without_names(family, id)})" } else { person.name }
}

fn has_namesake(family: Family, id: Id) -> Bool {
  name = family.people[id].name
  family.everyone().any(other => other != id and names.are_alike(family.people[other].name, name))
}

fn without_names(family: Family, id: Id) -> Text {
  origin = family.people[id].origin else return "you"
  owner = if origin.of == you { "your" } else { "{without_names(family, origin.of)}’s" }
  "{owner} {numbered_role(family, id)}"
}

// A second brother gets a number, so that no two people are described alike.
fn numbered_role(family: Family, id: Id) -> Text {
  (origin, word) = (family.people[id].origin, role(family, id))
  earlier = family.everyone().count(other => {
    other < id and family.people[other].origin == origin and role(family, other) == word
  })

  if earlier == 0 { word } else { "{word} (no. {earlier + 1})" }
}

fn role(family: Family, id: Id) -> Text {
  origin = family.people[id].origin else return ""
  Word { kin: origin.kin, sex: family.people[id].sex }.text()
}

pub fn whose(family: Family, id: Id) -> Text {
  if id == you { "your" } else { "{describe(family, id)}’s" }
}

pub fn pronoun(family: Family, id: Id) -> Text {
  if id == you { "your" } else { family.people[id].sex.possessive }
}

// It says "your uncle and his wife", and not "your uncle and your uncle's wife".
pub fn both(family: Family, one: Id, other: Id) -> Text {
  if family.people[other].name.is_empty() and family.people[other].origin?.of == one {
    return "{describe(family, one)} and {pronoun(family, one)} {numbered_role(family, other)}"
  }

  "{describe(family, one)} and {describe(family, other)}"
}

pub fn listed(names: [Text]) -> Text {
  if names.size <= 2 { return names.join(" and ") }
  "{names[..names.size - 1].join(", ")} and {names[names.size - 1]}"
}

pub fn capitalized(text: Str) -> Text {
  for first in text.chars {
    initial = "{first}"
    return unicode.upper(initial) + text[initial.size..]
  }

  ""
}

expect capitalized("élise’s son") == "Élise’s son"

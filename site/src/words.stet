// The words that a chain is made of, and the steps through a family that each can stand for.
import json { Json }

pub table Sex | object: Str | possessive: Str {
  female      | "her"       | "her"
  male        | "him"       | "his"
  unstated    | "them"      | "their"
}

Sex is Json

// Whether the two could describe one person.
pub fn Sex.fits(self, other: Sex) -> Bool {
  self == other or self == :unstated or other == :unstated
}

pub fn Sex.pick(self, female: Str, male: Str, unstated: Str) -> Text {
  match self {
    :female => female
    :male => male
    :unstated => unstated
  }
}

pub table Kin       | female: Str           | male: Str           | unstated: Str {
  parent            | "mother"              | "father"            | "parent"
  sibling           | "sister"              | "brother"           | "sibling"
  child             | "daughter"            | "son"               | "child"
  spouse            | "wife"                | "husband"           | "spouse"
  grandparent       | "grandmother"         | "grandfather"       | "grandparent"
  grandchild        | "granddaughter"       | "grandson"          | "grandchild"
  aunt              | "aunt"                | "uncle"             | "aunt or uncle"
  niece             | "niece"               | "nephew"            | "niece or nephew"
  cousin            | "cousin"              | "cousin"            | "cousin"
  half_sibling      | "half-sister"         | "half-brother"      | "half-sibling"
  stepparent        | "stepmother"          | "stepfather"        | "stepparent"
  stepsibling       | "stepsister"          | "stepbrother"       | "stepsibling"
  stepchild         | "stepdaughter"        | "stepson"           | "stepchild"
  parent_in_law     | "mother-in-law"       | "father-in-law"     | "parent-in-law"
  sibling_in_law    | "sister-in-law"       | "brother-in-law"    | "sibling-in-law"
  child_in_law      | "daughter-in-law"     | "son-in-law"        | "child-in-law"
  great_grandparent | "great-grandmother"   | "great-grandfather" | "great-grandparent"
  great_grandchild  | "great-granddaughter" | "great-grandson"    | "great-grandchild"
  great_aunt        | "great-aunt"          | "great-uncle"       | "great-aunt or uncle"
  great_niece       | "great-niece"         | "great-nephew"      | "great-niece or nephew"
  second_cousin     | "second cousin"       | "second cousin"     | "second cousin"
}

Kin is Json

// `name` is the one that was typed after it. An empty one isn't written, so an older save's text
// stays as its steps' checksum has it.
pub data Word { kin: Kin, sex: Sex, name: Text = "" }
Word is Json { omits_defaults = true }

pub fn Word.text(self) -> Text { @sex.pick(@kin.female, @kin.male, @kin.unstated) }

// One move from a person to the next.
pub table Step | kin: Kin {
  parent       | :parent
  child        | :child
  spouse       | :spouse
  sibling      | :sibling
  half_sibling | :half_sibling
  // A spouse who isn't the parent of the person one step back.
  other_spouse | :spouse
  // A child who isn't the child of the person one step back.
  other_child  | :child
}

Step is Json

pub fn Step.looks_back(self) -> Bool { self is :other_spouse | :other_child }

pub data Link { step: Step, sex: Sex }
Link is Json

pub fn Link.word(self) -> Word { Word { kin: @step.kin, sex: @sex } }

pub table routes(kin: Kin) -> List<List<Step>> {
  :parent            => [[:parent]]
  :sibling           => [[:sibling]]
  :child             => [[:child]]
  :spouse            => [[:spouse]]
  :grandparent       => [[:parent, :parent]]
  :grandchild        => [[:child, :child]]
  :aunt              => [[:parent, :sibling], [:parent, :sibling, :spouse]]
  :niece             => [[:sibling, :child], [:spouse, :sibling, :child]]
  :cousin            => [[:parent, :sibling, :child]]
  :half_sibling      => [[:half_sibling]]
  :stepparent        => [[:parent, :other_spouse]]
  :stepsibling       => [[:parent, :other_spouse, :other_child]]
  :stepchild         => [[:spouse, :other_child]]
  :parent_in_law     => [[:spouse, :parent]]
  :sibling_in_law    => [[:sibling, :spouse], [:spouse, :sibling], [:spouse, :sibling, :spouse]]
  :child_in_law      => [[:child, :spouse]]
  :great_grandparent => [[:parent, :parent, :parent]]
  :great_grandchild  => [[:child, :child, :child]]
  :great_aunt        => [[:parent, :parent, :sibling], [:parent, :parent, :sibling, :spouse]]
  :great_niece       => [[:sibling, :child, :child], [:spouse, :sibling, :child, :child]]
  :second_cousin     => [[:parent, :parent, :sibling, :child, :child]]
}

// Each thing that a word could mean, such as mother's mother and father's mother for "grandmother".
// If only the side is in doubt, the last reading leaves that open.
pub fn Word.readings(self) -> List<List<Link>> {
  choices = routes(@kin)
  if choices is [[step]] { return [[Link { step, sex: @sex }]] }

  var readings = List<List<Link>>()
  for route in choices {
    for side in Sex.all {
      if side != :unstated or choices.size == 1 { readings.push(links(route, side, @sex)) }
    }
  }

  readings
}

fn links(route: [Step], first: Sex, last: Sex) -> List<Link> {
  var reading = route.map(step => Link { step, sex: :unstated })
  reading[0].sex = first
  reading[route.size - 1].sex = last
  reading
}

// Joins words as they're spoken, as in "mother's brother".
pub fn spoken(chain: [Word]) -> Text { chain.map(word => word.text()).join("’s ") }

pub fn spoken_links(reading: [Link]) -> Text { spoken(reading.map(link => link.word())) }

// Which generation each person belongs to.
import ./ancestry { Id }
import ./family { Family, you }

// For each id, a row that counts down from 0 for the eldest generation. A child is always below
// their parents, and spouses are level wherever that allows.
pub fn rows(family: Family) -> List<Int> {
  // Only those who've been merged away or removed can't be reached, and they're never drawn.
  var found = offsets(family).map(offset => offset else 0)
  for child in family.pedigree.eldest_first() {
    for parent in family.parents(child) { found[child] = max(found[child], found[parent] + 1) }
  }

  top = family.everyone().map(id => found[id]).min() else 0
  found.map(row => row - top)
}

// How many generations below you each person is, by the shortest way to them, if there's a way.
pub fn offsets(family: Family, avoiding: Id? = none) -> List<Int?> {
  var found = List<Int?>.filled(family.people.size, none)
  var waiting = Deque<(Id, Int)>()
  waiting.push_back((you, 0))
  while waiting.pop_front() is some((id, offset)) {
    if found[id] is not none or id == avoiding { continue }
    found[id] = offset
    for parent in family.parents(id) { waiting.push_back((parent, offset - 1)) }
    for child in family.children(id) { waiting.push_back((child, offset + 1)) }
    for spouse in family.spouses(id) { waiting.push_back((spouse, offset)) }
  }

  found
}

// What it means to be someone's ancestor, and how many generations up each one is.

// A person's position in the family's lists.
pub type Id = Size

// Whether `ancestor` is reached from `person` by going to a parent exactly `steps` times. The
// claims about ancestors and cousins all rest on this definition.
pub spec fn is_above(parents: [List<Id>], ancestor: Int, person: Int, steps: Int) -> Bool {
  decreases max(steps, 0)

  if steps < 0 or not 0 <= ancestor < parents.size { return false }
  if steps == 0 { return ancestor == person }
  any child in 0..parents.size {
    parents[child].has(ancestor) and is_above(parents, child, person, steps - 1)
  }
}

// For each person, the fewest generations by which they're above `person`, or none if they aren't.
// `person` is 0 generations above themselves.
pub fn generations_above(parents: [List<Id>], person: Id) -> List<Size?> {
  claim result.size == parents.size
  claim every id in 0..parents.size {
    if result[id] is some(steps) { is_above(parents, id, person, steps) }
  }

  claim every id in 0..parents.size {
    every steps: Int {
      if is_above(parents, id, person, steps) { result[id] is some(fewest) and fewest <= steps }
    }
  }

  var found = List<Size?>.filled(parents.size, none)
  var generation = List.filled_by(parents.size, id => id == person)
  var depth: Size = 0
  while generation.has(true) {
    invariant every id in 0..parents.size { generation[id] == is_above(parents, id, person, depth) }
    invariant every id in 0..parents.size {
      if found[id] is some(steps) { steps < depth and is_above(parents, id, person, steps) }
    }

    invariant every id in 0..parents.size {
      every steps in 0..depth {
        if is_above(parents, id, person, steps) { found[id] is some(fewest) and fewest <= steps }
      }
    }

    found = List.filled_by(parents.size, id => if found[id] is none and generation[id] {
      some(depth)
    } else {
      found[id]
    })

    generation = next_generation(parents, generation)
    depth += 1
  }

  prove every steps: Int {
    every id in 0..parents.size {
      if steps >= depth { not is_above(parents, id, person, steps) }
    }
  } by {
    nobody_above_an_empty_generation(parents, person, depth, steps)
  }

  found
}

proof fn nobody_above_an_empty_generation(parents: [List<Id>], person: Id, empty: Int, steps: Int) {
  require empty >= 0 and every id in 0..parents.size { not is_above(parents, id, person, empty) }
  claim every id in 0..parents.size {
    if steps >= empty { not is_above(parents, id, person, steps) }
  }

  if steps > empty {
    nobody_above_an_empty_generation(parents, person, empty, steps - 1)
  }
}

// Marks the parents of everyone who is marked.
fn next_generation(parents: [List<Id>], marked: [Bool]) -> List<Bool> {
  require marked.size == parents.size
  claim result.size == parents.size
  claim every id in 0..parents.size {
    result[id] == any child in 0..parents.size { marked[child] and parents[child].has(id) }
  }

  var next = List.filled(parents.size, false)
  for child in 0..parents.size {
    if not marked[child] { continue }
    for parent in parents[child] { next[parent] = true }
  }

  next
}

// 0's parents are 1 and 2, and 2 is also the parent of 1. 3 is 0's child.
expect generations_above([[1, 2], [2], [], [0]], 0) == [some(0), some(1), some(1), none]

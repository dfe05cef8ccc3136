// The interviews that Undo and Redo can bring back.
import ./interview { Interview }

const max_steps = 1000

// In each list, the last is the one that's a single step away.
pub data History { past: List<Interview> = [], future: List<Interview> = [] }

pub fn History.can_undo(self) -> Bool { not @past.is_empty() }

pub fn History.can_redo(self) -> Bool { not @future.is_empty() }

// Adds a step for a change that has been made. `earlier` is what Undo will bring back.
pub fn History.record(edit self, earlier: Interview) {
  claim @past.last() == earlier and @future.is_empty()
  claim every step in @past { step == earlier or (old @past).has(step) }

  if @past.size >= max_steps { _ = @past.remove(0) }
  @past.push(earlier)
  @future.clear()
}

pub fn History.undo(edit self, edit current: Interview) -> Bool {
  claim result == (old self).can_undo()
  claim if result {
    is_step_back(old self, old current, self, current)
  } else {
    self == old self and current == old current
  }

  earlier = @past.pop() else return false
  @future.push(replace(edit current, earlier))
  true
}

pub fn History.redo(edit self, edit current: Interview) -> Bool {
  claim result == (old self).can_redo()
  claim if result {
    is_step_back(self, current, old self, old current)
  } else {
    self == old self and current == old current
  }

  later = @future.pop() else return false
  @past.push(replace(edit current, later))
  true
}

// Whether both have the same interviews in the same order, with `earlier` just before `later`.
spec fn is_step_back(from: History, later: Interview, to: History, earlier: Interview) -> Bool {
  from.past == to.past + [earlier] and to.future == from.future + [later]
}

// The interviews that Undo and Redo can bring back.
import json { Json }
import ./interview { Interview }

const max_steps = 1000
const max_saved_undos = 50

// In each list, the last is the one that's a single step away.
pub data History { past: List<Interview> = [], future: List<Interview> = [] }
History is Json { is_saved = true }

pub fn History.can_undo(self) -> Bool { not @past.is_empty() }

pub fn History.can_redo(self) -> Bool { not @future.is_empty() }

pub fn History.is_empty(self) -> Bool { @past.is_empty() and @future.is_empty() }

// Adds a step for a change that has been made. `earlier` is what Undo will bring back.
pub fn History.record(edit self, earlier: Interview) {
  claim @past.last() == earlier and @future.is_empty()
  claim every step in @past { step == earlier or (old @past).has(step) }

  if @past.size >= max_steps { _ = @past.remove(0) }
  @past.push(earlier)
  @future.clear()
}

pub fn History.undo(edit self, edit current: Interview) -> Bool {
  claim result == (old self).can_undo()
  claim if result {
    is_step_back(old self, old current, self, current)
  } else {
    self == old self and current == old current
  }

  earlier = @past.pop() else return false
  @future.push(replace(edit current, earlier))
  true
}

pub fn History.redo(edit self, edit current: Interview) -> Bool {
  claim result == (old self).can_redo()
  claim if result {
    is_step_back(self, current, old self, old current)
  } else {
    self == old self and current == old current
  }

  later = @future.pop() else return false
  @past.push(replace(edit current, later))
  true
}

// Whether both have the same interviews in the same order, with `earlier` just before `later`.
spec fn is_step_back(from: History, later: Interview, to: History, earlier: Interview) -> Bool {
  from.past == to.past + [earlier] and to.future == from.future + [later]
}

// The steps that outlast a reload.
pub fn History.lasting(self, current: Interview) -> History {
  spec count = result.past.size
  spec after_start_over = Interview()
  claim result.future == @future
  claim count <= @past.size and result.past == @past[@past.size - count..]

  // Nothing from before a Start over is kept, and nothing else cuts the latest 50 short.
  claim if current == after_start_over { count == 0 }
  claim every at in 1..count { result.past[at] != after_start_over }
  claim count >= min(50, @past.size) or (result.past.first() else current) == after_start_over

  if current.is_cleared() { return History { future: @future } }
  start = @past.find_last_where(step => step.is_cleared()) else 0
  History { past: @past[max(start, @past.size - max_saved_undos)..], future: @future }
}

// The nearer half of the steps each way.
pub fn History.halved(self) -> History {
  History { past: @past[@past.size.ceil_div(2)..], future: @future[@future.size.ceil_div(2)..] }
}

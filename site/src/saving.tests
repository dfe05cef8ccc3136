// Whatever is done to a saved interview, it's either refused or fit to carry on with.
import random
import ./drawing
import ./family { you }
import ./interviewee { act_at_random, tell, told }
import ./prompts
import ./verdict

// Between them these have a merge, a marriage, implied parents, a word that's half followed, an
// offer that's been declined, and a removal that left someone described by a later card.
fn samples() -> List<Interview> {
  var after_removal = told("son's son's sister", ["Both parents"])
  after_removal.remove(2)
  [
    told("son's mother's husband", ["Someone else", "Yes, that’s you"]),
    told("wife's cousin", ["I’m not sure"]),
    told("mother's son's stepbrother", ["Someone else", "Both parents", "I’m not sure"]),
    told("brother's brother", ["Both parents", "Someone else"]),
    after_removal,
  ]
}

fn with_a_number_changed(text: Str) -> List<Text> {
  var found = List<Text>()
  for at in 0..text.size {
    if not text[at].is_digit() { continue }
    for number in [-1, 0, 1, 2, 3, 4, 5, 7, Int.max_value(), Int.min_value()] {
      found.push("{text[..at]}{number}{text[at + 1..]}")
    }
  }

  found
}

// Each run of list items or fields is left out, and is given twice.
fn with_a_part_changed(text: Str) -> List<Text> {
  var found = List<Text>()
  for from in 1..text.size {
    if text[from - 1] is not '[' | '{' | ',' { continue }
    for to in from..text.size {
      if text[to] is not ']' | '}' | ',' { continue }
      (start, part, rest) = (text[..from], text[from..to], text[to..])
      found.push((start.strip_suffix(",") else start) + rest)
      found.push(start + rest[1..])
      found.push("{start}{part},{part}{rest}")
    }
  }

  found
}

// Works out all that the page would show, and gives each of the answers that it would offer.
fn carry_on(interview: Interview) {
  for viewer in interview.family.everyone() {
    picture = drawing.of(interview, viewer)
    if viewer != interview.current() {
      _ = verdict.of(interview.family, viewer, interview.current())
    }

    // The view needs each line to have a key of its own.
    expect Set.of(picture.branches.map(branch => branch.birth)).size == picture.branches.size
    expect Set.of(picture.marriages.map(line => line.fact)).size == picture.marriages.size
  }

  for choice in prompts.next(interview)?.choices else [] {
    var answered = copy interview
    answered.answer(choice.answer)
    _ = drawing.of(answered, you)
  }
}

test "a damaged save is refused, or else can be shown and answered" {
  set_time_limit(120s)
  text = json.encode(samples()[each(0..5)])
  damaged = with_a_number_changed(text) + with_a_part_changed(text)
  loaded = damaged.filter_map(version => read(version))
  expect loaded.size > 20
  for interview in loaded { carry_on(resumed(interview)) }
}

test "any interview is read back as it was saved" (seed: u64) {
  var rng = random.new(seed)
  var interview = Interview()
  for _ in 0..25 {
    act_at_random(edit interview, edit rng)
    expect read(json.encode(interview)) == interview and resumed(interview) == interview
  }
}

test "any steps are read back as they were saved, but only with their own interview" (seed: u64) {
  var rng = random.new(seed)
  var interview = Interview(), steps = History {}
  for _ in 0..12 {
    steps.record(interview)
    act_at_random(edit interview, edit rng)
  }

  for _ in 0..rng.below(13) { _ = steps.undo(edit interview) }
  text = write_steps(steps, interview)
  expect read_steps(text, interview) == steps
  for other in steps.past + steps.future {
    expect other == interview or read_steps(text, other) is none
  }
}

test "damaged steps are refused, even if they'd be a possible family" {
  (earlier, interview) = (told("wife", []), told("wife's son", []))
  text = write_steps(History { past: [earlier] }, interview)
  for damaged in with_a_number_changed(text) + with_a_part_changed(text) {
    expect damaged == text or read_steps(damaged, interview) is none
  }
}

test "a step that would be refused as a save is refused, even with the right checksum" {
  interview = told("son's mother's husband", ["Someone else", "Yes, that’s you"])
  list = each("past", "future")
  for step in with_a_number_changed(json.encode(interview)) {
    body = "\{\"{list}\":[{step}]}"
    expect (read_steps("{checksum(body, interview)} {body}", interview) is none)
      == (read(step) is none)
  }
}

test "a save that asks about a name which nobody has is refused" {
  var interview = told("father John's father John", [])
  tell(edit interview, "JOHN's son", [])
  text = json.encode(interview)
  expect read(text) == interview and read(text.replace("JOHN", "Zed")) is none
}

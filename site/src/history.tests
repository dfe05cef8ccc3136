import ./family { you }

fn numbered(number: Int) -> Interview {
  var interview = Interview()
  interview.set_details(you, "{number}", :unstated) catch _ { panic("no word is waiting") }
  interview
}

test "past a thousand steps, the oldest is forgotten" {
  var history = History {}
  for number in 0..=1000 { history.record(numbered(number)) }
  expect history.past == List.filled_by(1000, at => numbered(at + 1))
}

test "halving keeps the steps that are nearest, and ends with none" {
  history = History { past: [1, 2, 3].map(numbered), future: [8, 7, 6, 5].map(numbered) }
  expect history.halved() == History { past: [numbered(3)], future: [6, 5].map(numbered) }
  expect history.halved().halved().halved() == History {}
}

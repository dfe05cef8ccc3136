import ./family { you }

pub fn numbered(number: Int) -> Interview {
  var interview = Interview()
  interview.set_details(you, "{number}", :unstated) catch _ { panic("no word is waiting") }
  interview
}

test "past a thousand steps, the oldest is forgotten" {
  var history = History {}
  for number in 0..=1000 { history.record(numbered(number)) }
  expect history.past == List.filled_by(1000, at => numbered(at + 1))
}

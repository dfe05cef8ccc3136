// A save is tested with `never_loop`, so it has to accept all that doesn't loop.
test "owners are refused just if following them never ends" {
  owners: List<Id?> = List.filled_by(4, _ => each(none, some(0), some(1), some(2), some(3)))
  var ends = owners
  for _ in 0..4 { ends = ends.map(id => owners[try id]) }
  expect never_loop(owners) == ends.all(id => id is none)
}

expect never_loop([]) and not never_loop([none, some(2)])

expect answers_to("Margaret / Peggy", each("Margaret", "PEGGY", "peggy / margaret"))
expect not answers_to("Margaret / Peggy", each("Peg", "Margaret Peggy", "Peggy / Meg", ""))
expect answers_to("Mary Ann O'Neil", "mary  ann o’neil")
expect not answers_to("Mary Ann", each("Mary", "Ann"))
expect answers_to("Élise", "e\u{301}lise") and not answers_to("Élise", "Elise")
expect not answers_to("", each("", "Ann"))

expect differ("Tom", "Max") and differ("Mary", "Mary Ann")
expect not differ("Margaret / Peggy", each("Meg / peggy", "")) and not differ("", "Tom")

expect combined("Rosa", each("ROSA", "")) == "Rosa" and combined("", "ROSA") == "ROSA"
expect combined("Margaret / Peggy", "Meg / peggy") == "Margaret / Peggy / Meg"
expect combined("Mary Ann", "Ann") == "Mary Ann / Ann"

test "names that differ only by a final stop match, wherever they are on a card" (rest: Text) {
  name = "W{rest.replace("/", "")}m"
  (one, other) = each((name, "{name}."), ("{name}.", name), ("{name}.", "{name}.."))
  card = each(one, "{one} / Zed", "Zed / {one}")
  expect answers_to(card, other) and not differ(card, other) and combined(card, other) == card
}

expect not answers_to("Liz", each("Liz?", "Liz!", "Liz...", ".Liz", "L.iz"))

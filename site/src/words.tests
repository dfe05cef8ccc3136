fn meanings(kin: Kin, sex: Sex) -> List<Text> {
  Word { kin, sex }.readings().map(reading => spoken_links(reading))
}

expect meanings(:sibling, :male) == ["brother"]
expect meanings(:grandparent, :female) == ["mother’s mother", "father’s mother", "parent’s mother"]

expect meanings(:aunt, :male) == [
  "mother’s brother",
  "father’s brother",
  "mother’s sibling’s husband",
  "father’s sibling’s husband",
]

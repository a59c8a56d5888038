fn split(bibs: Str, waiting: List<Text>) -> (Text, Text) { split_bibs(bibs, Set.of(waiting)) }

test "two words are two bibs, so that the caller can say who isn't waiting" {
  expect split("7  8", []) == ("7", "8")
  expect split("1A 4", ["1", "A 4"]) == ("1A", "4")
}

test "more words have to split into waiting bibs in just one way" {
  expect split(each("A 4 2", "A 4 \t 2"), ["A", "A 4", "2"]) == ("A 4", "2")
  expect split("A 4 2", ["A", "A 4", "4 2"]) == ("A", "4 2")
  expect split("Å  4 B 2", ["Å  4", "B 2"]) == ("Å  4", "B 2")
  expect split("A 4 2", ["A", "A 4", "4 2", "2"]) fails :ambiguous
  expect split("1 1 1", ["1", "1 1"]) fails :ambiguous
  expect split(each("1", "12", "1 2 3", "1A 4 B"), ["1", "2", "3", "A 4 B"]) fails :not_two
}

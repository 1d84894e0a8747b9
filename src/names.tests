fn names_of(texts: [Text]) -> Names {
  var names = Names()
  for text in texts { names.push(text) }
  names
}

test "joined names read back" (first: List<Text>, second: List<Text>) {
  var all = names_of(first)
  all.extend(names_of(second))
  expect List.filled_by(all.count(), index => all.at(index).utf8_lossy()) == first + second
}

test "a name that's there twice is noticed" (texts: List<Text>, repeated: Text) {
  expect not names_of([repeated] + texts + [repeated]).are_surely_distinct()
}

test "names that only differ in their numbers are told apart" {
  prefix = each("", "No. ", "Building ", "A building with a long name, ")
  expect names_of(List.filled_by(20_000, index => "{prefix}{index}")).are_surely_distinct()
}

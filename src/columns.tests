test "a long cell moves along only the rest of its own row" {
  letter = each("a", "ल")
  (longest, long) = (letter.repeat(40), letter.repeat(41))
  expect table_text([["b", "1", "x"], [longest, "22", "y"], [long, "3", "z"]], [:left, :right])
    == "b{" ".repeat(39)}   1  x\n{longest}  22  y\n{long}   3  z\n"
}

test "a table with no long cell is laid out as the unicode package would" (texts: List<Text>) {
  odd: List<Text> = [
    "लालबाग",
    "会館",
    "a\tb\u{202e}",
    "a \u{200e}",
    "\u{200e}",
    "\u{200e} \u{200e}",
  ]
  names = odd + texts.filter(text => text.char_count() <= 40)
  rows: List<List<Text>> = names.map(name => [name, "{name.size}", name])
  expect table_text(rows, [:left, :right]) == unicode.format_table(rows, [:left, :right])
}

import unicode

test "labels line up as a table's cells do" (texts: List<Text>) {
  all = texts + [
    each(
      "plain",
      "लालबाग",
      "会館",
      "a\tb\u{202e}",
      "a \u{200e}",
      "\u{200e}",
      "👨\u{200e}\u{200d}👩",
    ),
  ]
  var names = Names()
  for text in all { names.push(text) }

  labels = Labels(names)
  widest = List.filled_by(all.size, at => labels.width(at)).max() else 0
  rows = List.filled_by(all.size, at => {
    "{labels.text(at).utf8_lossy()}{" ".repeat(widest - labels.width(at))}  end\n"
  })

  expect rows.join("") == unicode.format_table(all.map(text => [text, "end"]), [])
}

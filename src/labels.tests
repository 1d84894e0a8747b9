import unicode

test "labels line up as a table's cells do" (texts: List<Text>) {
  all = texts + [
    each(
      "plain",
      "लालबाग",
      "会館",
      "a\tb\u{202e}",
      "a \u{200e}",
      "\u{200e}",
      "👨\u{200e}\u{200d}👩",
    ),
  ]
  var names = Names()
  for text in all { names.push(text) }

  labels = Labels(names)
  widest = List.filled_by(all.size, at => labels.width(at) else 0).max() else 0
  var rows = "", short = List<List<Text>>()
  for at, text in all {
    row =
      "{labels.text(at).utf8_lossy()}{" ".repeat(columns.padding(labels.width(at), widest))}  end\n"
    if labels.text(at).utf8_lossy().char_count() > 40 {
      expect row == unicode.format_table([[text, "end"]], [])
    } else {
      rows.add(row)
      short.push([text, "end"])
    }
  }

  expect rows == unicode.format_table(short, [])
}

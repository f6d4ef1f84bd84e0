fn csv_row(name: Str) -> Text {
  as_csv([Paper { name, marks: none }], []).trim_prefix("{csv_header}\n")
}

test "a name is quoted if it has a comma, a double quote or a line break" {
  symbols = ["", "a", "é", " ", "\t", "'", ";", "=", "#", "\u{feff}", ",", "\"", "\n", "\r"]
  name = "{each(symbols)}{each(symbols)}x{each(symbols)}"

  // The only other that's quoted starts with a byte-order mark, which a reader might drop.
  field = if name.bytes.any(byte => byte is ',' | '"' | '\n' | '\r')
      or name.starts_with("\u{feff}") {
    "\"" + name.replace("\"", "\"\"") + "\""
  } else {
    name
  }

  expect csv_row(name) == "{field},,,,,,,,,,,refused\n"
}

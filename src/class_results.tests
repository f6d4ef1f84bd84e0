fn csv_row(name: Str) -> Text {
  as_csv([Paper { name, marks: none }], []).trim_prefix("{csv_header}\n")
}

test "a name is quoted if it has a comma, a double quote or a line break" {
  symbols = ["", "a", "é", " ", "\t", "'", ";", "=", "#", "\u{feff}", ",", "\"", "\n", "\r"]
  name = "{each(symbols)}{each(symbols)}x{each(symbols)}"
  guarded = if ["=", " ", "\t", "\r", "\n"].any(start => name.starts_with(start)) {
    "./{name}"
  } else {
    name
  }

  // The only other that's quoted starts with a byte-order mark, which a reader might drop.
  field = if name.bytes.any(byte => byte is ',' | '"' | '\n' | '\r')
      or name.starts_with("\u{feff}") {
    "\"" + guarded.replace("\"", "\"\"") + "\""
  } else {
    guarded
  }

  expect csv_row(name) == "{field},,,,,,,,,,,refused\n"
}

test "a name is guarded just if it starts like a formula, or with a blank" {
  sign = each("=", "+", "-", "@", " ", "\t")
  expect csv_row(sign) == "./{sign},,,,,,,,,,,refused\n"
  expect csv_row("{sign}1,2").starts_with("\"./{sign}1,2\",")
  for name in ["", "a{sign}1", "./{sign}1", "/{sign}1"] {
    expect csv_row(name) == "{name},,,,,,,,,,,refused\n"
  }
}

test "a spreadsheet that trims its fields finds no formula, and the field still names the file" {
  symbols = ["", " ", "\t", "\r", "\n", "=", "+", "-", "@", ",", "\"", "a"]
  start = "{each(symbols)}{each(symbols)}"
  for symbol in symbols {
    name = "{start}{symbol}1"
    [row] = csv.rows(csv_row(name), ',') else panic("a file has one row")
    expect row[0] == name or row[0] == "./{name}"
    expect not row.any(field => field.trim().get(0) is some('=' | '+' | '-' | '@'))
  }
}

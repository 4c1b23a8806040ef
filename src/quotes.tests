test unquoted {
  `"ente",5;"required"` => `ente,5;required`
  `"Say ""a"", then b"` => `Say "a", then b`
  `"","""",""`          => `,",`
  `"a,""b"",c"`         => `a,"b",c`
  `"a,"b"`              => `"a,b`
}

test "any other quote stays" {
  line = each(`"`, `"""`, `"ab,3`, `"a"b`, `a"b"`, `a""b`, `"a"b"`, `"a"",b`, `"a" 5`, `a, "5"`)
  expect unquoted(line) == line
}

// README.md's rule, tried on every part of the line.
fn plain_unquoted(line: Str, start: Size = 0) -> Text {
  if start == line.size { return "" }
  for end in start + 2..=line.size {
    inside = line[start + 1..end - 1]
    opens = line[start] == '"' and (start == 0 or line[start - 1] is ',' | ';' | '\t')
    closes = line[end - 1] == '"' and (end == line.size or line[end] is ',' | ';' | '\t')
    if opens and closes and not inside.replace(`""`, "").has('"') {
      return inside.replace(`""`, `"`) + plain_unquoted(line, end)
    }
  }

  line[start..start + 1] + plain_unquoted(line, start + 1)
}

test "every short line is unquoted as the plain rule says" {
  var lines: List<Text> = [""]
  for _ in 0..6 {
    lines = lines.flat_map(line => [`"`, ",", ";", "\t", " ", "a"].map(next => line + next))
    for line in lines { expect unquoted(line) == plain_unquoted(line) }
  }
}

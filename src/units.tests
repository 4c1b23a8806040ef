test "the longest group wins, reading from the left" {
  groups = Groups.of(["ng", "ng'", "ny", "nn"])
  expect groups.split("ng'ombe") == ["ng'", "o", "m", "b", "e"]
  expect groups.split("engo") == ["e", "ng", "o"]
  expect groups.split("ennya") == ["e", "nn", "y", "a"]
  expect groups.split("en|nya") == ["e", "n", "ny", "a"]
}

test "a mark stays on its letter, even where a group would end before it" {
  expect Groups.of([]).split("ŋɔ\u{301}\u{331}m") == ["ŋ", "ɔ\u{301}\u{331}", "m"]
  expect Groups.of(["aa"]).split("maa\u{301}") == ["m", "a", "a\u{301}"]
}

test "a group is found however its marks are encoded, and keeps the word's encoding" {
  expect Groups.of(["\u{e1}a"]).split("ma\u{301}a") == ["m", "a\u{301}a"]
}

test "near misses" {
  groups = Groups.of(["ny", "ng'", "aa"])
  expect groups.near_miss("Nyabo") == "Ny"
  expect groups.near_miss("ng’ombe") == "ng’"
  expect groups.near_miss("máama") == "áa"
  expect groups.near_miss(each("nyabo", "N|yabo", "Kato")) is none
}

test "what can be painted" {
  expect is_paintable(each("a", "'", "-", "ɔ\u{301}"))
  expect not is_paintable("\u{301}") and not is_paintable("\u{200b}")
}

table Piece  | text: Str {
  n          | "n"
  g          | "g"
  capital    | "N"
  apostrophe | "'"
  eng        | "ŋ"
  acute      | "\u{301}"
  n_acute    | "\u{144}"
}

test "a word's units join up into the very same bytes" (
  word: List<Piece>,
  groups: List<List<Piece>>,
) {
  written = word.map(piece => piece.text).join("")
  listed = groups.map(group => group.map(piece => piece.text).join(""))
  pieces = Groups.of(listed.map(group => group[..])).split(written)
  expect pieces.join("") == written
  for at in 1..pieces.size { expect not pieces[at].starts_with("\u{301}") }
}

import random { Rng }

test "the longest group wins, reading from the left" {
  groups = Groups.of(["ng", "ng'", "ny", "nn"])
  expect groups.split("ng'ombe") == ["ng'", "o", "m", "b", "e"]
  expect groups.split("engo") == ["e", "ng", "o"]
  expect groups.split("ennya") == ["e", "nn", "y", "a"]
  expect groups.split("en|nya") == ["e", "n", "ny", "a"]
}

test "a mark stays on its letter, even where a group would end before it" {
  expect Groups.of([]).split("ŋɔ\u{301}\u{331}m") == ["ŋ", "ɔ\u{301}\u{331}", "m"]
  expect Groups.of(["aa"]).split("maa\u{301}") == ["m", "a", "a\u{301}"]
}

test "a group is found however its marks are encoded, and keeps the word's encoding" {
  expect Groups.of(["\u{e1}a"]).split("ma\u{301}a") == ["m", "a\u{301}a"]
}

test "near misses" {
  groups = Groups.of(["ny", "ng'", "aa"])
  expect groups.near_miss("Nyabo") == "Ny"
  expect groups.near_miss("ng’ombe") == "ng’"
  expect groups.near_miss("máama") == "áa"
  expect groups.near_miss(each("nyabo", "N|yabo", "Kato")) is none
}

test "what can be painted" {
  expect is_paintable(each("a", "'", "-", "ɔ\u{301}"))
  expect not is_paintable("\u{301}") and not is_paintable("\u{200b}")
}

table Piece  | text: Str {
  n          | "n"
  g          | "g"
  capital    | "N"
  apostrophe | "'"
  eng        | "ŋ"
  acute      | "\u{301}"
  n_acute    | "\u{144}"
}

test "a word's units join up into the very same bytes" (
  word: List<Piece>,
  groups: List<List<Piece>>,
) {
  written = word.map(piece => piece.text).join("")
  listed = groups.map(group => group.map(piece => piece.text).join(""))
  pieces = Groups.of(listed.map(group => group[..])).split(written)
  expect pieces.join("") == written
  for at in 1..pieces.size { expect not pieces[at].starts_with("\u{301}") }
}

// The README's rule: the longest run of letters that's a listed group, or else one letter.
fn plain_split(letters: [Str], listed: [Text]) -> List<Text> {
  if letters.is_empty() { return [] }
  for size in reverse 1..=letters.size {
    piece = letters[..size].join("")
    if size == 1 or listed.any(group => unicode.nfd(group) == unicode.nfd(piece)) {
      return [piece] + plain_split(letters[size..], listed)
    }
  }

  panic("one letter is always a unit")
}

test "a word is divided as the plain rule says" (seed: u32) {
  var rng = random.new(seed)
  listed = List.filled_by(rng.below(5), _ => any_text(rng.between(1, 4), edit rng))

  // The groups themselves go into the word, as they'd seldom come up by chance.
  parts = List.filled_by(rng.between(1, 3), _ => {
    List
      .filled_by(rng.below(4), _ => (rng.choice(listed) else "") + any_text(rng.below(2), edit rng))
      .join("")
  })

  expect Groups.of(listed.map(group => group[..])).split(parts.join("|"))
    == parts.flat_map(part => plain_split(unicode.graphemes(part).list(), listed))
}

fn any_text(size: Size, edit rng: Rng) -> Text {
  List.filled_by(size, _ => Piece.all[rng.below(Piece.all.size)].text).join("")
}

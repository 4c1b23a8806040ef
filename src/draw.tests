// Draws text at random, for the tests that make up their own lists and cubes.
import random { Rng }

pub fn one_of(choices: [Str], edit rng: Rng) -> Text { choices[rng.below(choices.size)] }

// A choice may come up more than once.
pub fn some_of(choices: [Str], count: Size, edit rng: Rng) -> List<Text> {
  List.filled_by(count, _ => one_of(choices, edit rng))
}

// Strings together up to four of the parts, or none.
pub fn jumble_of(parts: [Str], edit rng: Rng) -> Text {
  some_of(parts, rng.below(5), edit rng).join("")
}

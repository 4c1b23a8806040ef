// Remembers the moves that were refused since the plan last changed. Late in a run the plan stands
// for thousands of trials, so most moves come up again, and can be refused without a recheck.
//
// A trial draws its `luck` from above 0 up to 1, and may lose `-temperature * luck.ln()`.

pub type Refusals {
  halvings: List<u8>,     // by move: it fails unless its luck is at most 1, halved so many times
  known: List<u32> = [],  // the moves that have any
}
  claim every move, halvings in @halvings {
    halvings == 0 or any known in @known { known == move }
  }

pub fn Refusals.new(move_count: Size) -> Refusals {
  claim result.is_empty()

  Refusals { halvings: List.filled(move_count, u8(0)) }
}

spec fn Refusals.is_empty(self) -> Bool {
  every halvings in @halvings { halvings == 0 }
}

// `loss` is the least that the move loses. This holds at any lower temperature too.
pub inline fn Refusals.add(edit self, move: Int, loss: F64, temperature: F64) {
  claim every other, halvings in @halvings { other == move or halvings == (old @halvings)[other] }

  // Each halving of luck lets a trial lose `temperature * ln 2` more, and ln 2 is under 0.6932.
  claim if 1e-9 <= loss <= 1e24 and 1e-9 <= temperature <= 1e24 {
    @halvings[move] == (old @halvings)[move] or F64(@halvings[move]) * 0.6932 * temperature <= loss
  }

  // The factor is a little under 1 / ln 2, which leaves room for any rounding.
  halvings = (1.44 * loss / temperature).floor().to_int_clamped(0, 62)
  if @halvings[move] == 0 and halvings > 0 { @known.push(u32(move)) }
  @halvings[move] = max(@halvings[move], u8(halvings))
}

pub inline fn Refusals.rules_out(self, move: Int, luck: F64) -> Bool {
  claim if @is_empty() and 0.0 <= luck <= 1.0 { not result }

  luck * F64(1 << Int(@halvings[move])) > 1.0
}

pub inline fn Refusals.clear(edit self) {
  // Nothing that was learned about an earlier plan is left.
  claim @is_empty()

  for move in @known { @halvings[move] = 0 }
  @known.clear()
}

test "a refused move is ruled out until it's lucky enough, or the plan changes" {
  var refused = Refusals.new(2)
  refused.add(0, 10.0, 2.0)
  expect refused.rules_out(0, 0.01) and not refused.rules_out(0, 0.006)
  expect not refused.rules_out(1, 1.0)
  refused.clear()
  expect not refused.rules_out(0, 1.0)
}

test "no move is ruled out that its trial would tolerate" (hundredths: u16) {
  loss = F64(hundredths) / 100.0
  var refused = Refusals.new(1)
  refused.add(0, loss, 10.0)
  for power in 1..=53 {
    luck = 1.000001 / F64(1 << power)
    expect not refused.rules_out(0, luck) or loss > -10.0 * luck.ln()
  }
}

// A required word among very important ones weighs some 2^40 times as much as the lightest word.
test "nor at any temperature" (scale: u8, hundredths: u16) {
  temperature = 0.01 * F64(1 << Int(scale % 50))
  loss = temperature * F64(hundredths) / 100.0
  var refused = Refusals.new(1)
  refused.add(0, loss, temperature)
  refused.add(0, loss / 2.0, temperature)
  for power in 0..=53 {
    luck = min(1.000001 / F64(1 << power), 1.0)
    expect not refused.rules_out(0, luck) or loss > -temperature * luck.ln()
  }
}

// Remembers the moves that were refused since the plan last changed. Late in a run the plan stands
// for thousands of trials, so most moves come up again, and can be refused without a recheck.
//
// A trial draws its `luck` from above 0 up to 1, and may lose `-temperature * luck.ln()`.

pub type Refusals {
  halvings: List<u8>,     // by move: it fails unless its luck is at most 1, halved so many times
  known: List<u32> = [],  // the moves that have any
}

pub fn Refusals.new(move_count: Size) -> Refusals {
  Refusals { halvings: List.filled(move_count, u8(0)) }
}

// `loss` is the least that the move loses. This holds at any lower temperature too.
pub inline fn Refusals.add(edit self, move: Int, loss: F64, temperature: F64) {
  // The factor is a little under 1 / ln 2, which leaves room for any rounding.
  halvings = (1.44 * loss / temperature).floor().to_int_clamped(0, 62)
  if @halvings[move] == 0 and halvings > 0 { @known.push(u32(move)) }
  @halvings[move] = max(@halvings[move], u8(halvings))
}

pub inline fn Refusals.rules_out(self, move: Int, luck: F64) -> Bool {
  luck * F64(1 << Int(@halvings[move])) > 1.0
}

pub inline fn Refusals.clear(edit self) {
  for move in @known { @halvings[move] = 0 }
  @known.clear()
}

test "a refused move is ruled out until it's lucky enough, or the plan changes" {
  var refused = Refusals.new(2)
  refused.add(0, 10.0, 2.0)
  expect refused.rules_out(0, 0.01) and not refused.rules_out(0, 0.006)
  expect not refused.rules_out(1, 1.0)
  refused.clear()
  expect not refused.rules_out(0, 1.0)
}

test "no move is ruled out that its trial would tolerate" (hundredths: u16) {
  loss = F64(hundredths) / 100.0
  var refused = Refusals.new(1)
  refused.add(0, loss, 10.0)
  for power in 1..=53 {
    luck = 1.000001 / F64(1 << power)
    expect not refused.rules_out(0, luck) or loss > -10.0 * luck.ln()
  }
}

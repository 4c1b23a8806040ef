fn set_of(members: [Member]) -> WideSet {
  var set = WideSet.empty()
  for member in members { set.add(member) }
  set
}

expect WideSet.full().members() == List.filled_by(capacity, member => member)

test "its operations agree with a Set's" (a: List<Member>, b: List<Member>, both: List<Member>) {
  (left, right) = (set_of(a + both), set_of(b + both))
  plain_left = Set.of((a + both).map(member => Int(member)))
  plain_right = Set.of((b + both).map(member => Int(member)))
  expect left.plus(right).members() == plain_left.union(plain_right).keys().sorted()
  expect left.among(right).members() == plain_left.intersection(plain_right).keys().sorted()
  expect left.minus(right).members() == plain_left.difference(plain_right).keys().sorted()
  expect left.size() == plain_left.size and left.is_empty() == (plain_left.size == 0)
}

test "amounts add up" (added: List<Member>, removed: List<Member>, scale: u32) {
  (up, down) = (set_of(added), set_of(removed))
  amounts = Amounts.of(List.filled_by(capacity, member => member * Int(scale)))
  expect amounts.balance(up, down) == (up.members().sum() - down.members().sum()) * Int(scale)
}

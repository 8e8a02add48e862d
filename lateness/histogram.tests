fn Histogram.record_many(edit self, count: Int, steps: Int) {
  for _ in 0..count { @record(steps) }
}

expect Histogram(10, 100, 0).steps_needed() == 0

test "a higher target loss buys a shorter delay" {
  (loss, steps) = each((0, 9), (50_000, 9), (150_000, 8), (550_000, 4), (950_000, 0))
  var histogram = Histogram(20, 1000, loss)
  for n in 0..1000 { histogram.record(n % 10) }
  expect histogram.steps_needed() == steps
}

test "lateness beyond the last step asks for the longest delay" {
  var histogram = Histogram(20, 100, 20_000)
  histogram.record(each(20, 21, Int.max_value()))
  expect histogram.steps_needed() == 20
}

test "old lateness fades, even with a target loss of zero" {
  var histogram = Histogram(20, 50, each(0, 20_000))
  histogram.record_many(200, 15)
  histogram.record_many(100, 2)
  expect histogram.steps_needed() == 15
  histogram.record_many(1000, 2)
  expect histogram.steps_needed() == 2
}

test "a shift takes the same from every item" {
  (shift, steps) = each((0, 15), (4, 11), (15, 0), (99, 0))
  var histogram = Histogram(20, 50, 0)
  histogram.record(15)
  histogram.shift_down(shift)
  expect histogram.steps_needed() == steps
}

type Steps = Int where 0 <= it <= 9

// The share that a delay would lose, worked out in floats from every item's age.
fn plain_loss(items: [Steps], memory: Int, delay: Int) -> F64 {
  var lost = 0.0, total = 0.0
  for at, steps in items {
    weight = (1.0 - 1.0 / F64(memory)).pow(F64(items.size - 1 - at))
    total += weight
    if steps > delay { lost += weight }
  }

  if items.is_empty() { 0.0 } else { lost / total }
}

test "it agrees with a list of every item" (items: List<Steps>, memory: Memory, loss: Millionths) {
  var histogram = Histogram(10, memory, loss)
  for steps in items { histogram.record(steps) }

  // Each fade may round off one unit from the lost weight and one from the total.
  rounding = F64(2 * items.size) / F64(1 << 24)
  target = F64(loss) / 1e6
  chosen = histogram.steps_needed()
  expect plain_loss(items, memory, chosen) <= target + rounding
  expect chosen == 0 or plain_loss(items, memory, chosen - 1) > target - rounding
}

// Passes an item in as a buffer does. `is_late` stands for every reason but the order.
fn Queue.offer(edit self, sequence: Int, take value: T, is_late: Bool = false) -> Receipt {
  if @has_seen(sequence) {
    @count_duplicate()
    :duplicate
  } else if is_late or not @is_in_order(sequence) {
    @count_late(sequence)
    :late
  } else {
    @add(Item { sequence, created: 0s, value }, earliest: 0s)
  }
}

test "items leave in order, and the first copy is the one that's kept" {
  var queue = Queue<Text>.new(9)
  expect queue.offer(2, "two") == :waiting and queue.offer(1, "one") == :waiting
  expect queue.offer(2, "again") == :duplicate
  expect queue.release(:played).value == "one" and queue.release(:played).value == "two"
  expect queue.offer(1, "again") == :duplicate and queue.offer(0, "zero") == :late
  expect queue.counts() == Counts { received: 5, played: 2, late: 1, duplicate: 2 }
}

test "a copy that's too old to recognize is late" {
  var queue = Queue<Int>.new(2)
  for sequence in 0..3 {
    _ = queue.offer(sequence, 0)
    _ = queue.release(:played)
  }

  expect queue.offer(1, 0) == :duplicate and queue.offer(0, 0) == :late
}

type Few = Int where 1 <= it <= 8
type Step = add(Few, Bool) | release(Fate)

test "it agrees with plain lists" (capacity: Few, steps: List<Step>) {
  var queue = Queue<Int>.new(capacity)
  var arrived = List<Int>(), waiting = List<Int>(), gone = List<Int>()
  for step in steps {
    match step {
      :add(sequence, is_late) => {
        is_known = waiting.has(sequence) or arrived.sorted().last_items(capacity).has(sequence)
        expected: Receipt = if is_known {
          :duplicate
        } else if is_late or gone.any(other => other >= sequence) {
          :late
        } else if waiting.size == capacity {
          :skipped
        } else {
          :waiting
        }

        expect queue.offer(sequence, sequence, is_late) == expected
        arrived.push_unique(sequence)
        if expected is :waiting { waiting.push(sequence) }
      }
      :release(fate) => if waiting.min() is some(first) {
        expect queue.release(fate).value == first
        waiting.retain(other => other != first)
        gone.push(first)
      }
    }

    expect queue.counts().waiting == waiting.size and queue.seen.size <= capacity
  }
}

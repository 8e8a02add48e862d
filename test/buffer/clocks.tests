import playout { Counts, Settings }
import ../support/script { Arrival, Script, spurt }

const hour = 3_600_000

// Plays ten seconds of items, after moving each one's creation time.
fn played_with_error(error: fn(Int) -> Int) -> Script {
  arrivals =
    spurt([0; 500]).map(each => Arrival { ..each, created: each.created + error(each.sequence) })
  var script = Script(arrivals, Settings { min_delay: 60ms })
  while not script.is_over() { _ = script.tick() }
  script
}

test "a sender's clock that jumps forward costs the items that are waiting" {
  script = played_with_error(sequence => if sequence >= 200 { hour } else { 0 })
  expect script.buffer.counts() == Counts { received: 500, played: 497, skipped: 3 }
}

test "a smaller jump forward costs no more than those and half its own length" {
  jump = 13 * each(0..50)
  script = played_with_error(sequence => if sequence >= 200 { jump } else { 0 })
  waiting = if jump <= 440 { 0 } else { 3 }
  in_half = if jump <= 500 { jump / 2 / 20 } else { 0 }
  expect script.buffer.counts().played >= 500 - waiting - in_half

  // One tick over the lasting delay isn't worth a skip.
  expect script.buffer.delay() == if 20 < jump <= 480 { 80ms } else { 60ms }
}

test "a sender's clock that jumps back costs the length of a spike" {
  script = played_with_error(sequence => if sequence >= 200 { -hour } else { 0 })
  expect script.buffer.counts() == Counts { received: 500, played: 449, late: 51 }
  expect script.buffer.lasting_delay() == 60ms
}

test "one item from the far future costs the items that are waiting, and the length of a spike" {
  script = played_with_error(sequence => if sequence == 200 { hour } else { 0 })
  expect script.buffer.counts() == Counts { received: 500, played: 446, late: 51, skipped: 3 }
}

test "one item from the far past costs only itself" {
  script = played_with_error(sequence => if sequence == 200 { -hour } else { 0 })
  expect script.buffer.counts() == Counts { received: 500, played: 499, late: 1 }
}

test "a sender's clock that jumps back leaves the delay that the jitter called for" {
  jitter = spurt(List.filled_by(290, n => some(100 * (n % 2)))) + spurt([0; 10], 290, 5800)
  jumped = spurt([0; 100], 300, 6000).map(each => Arrival { ..each, created: each.created - hour })
  var script = Script(jitter + jumped)
  _ = script.ticks(355)
  expect script.ticks(2) == "? 351" and script.buffer.delay() == 100ms
}

// What it costs when the sender's clock jumps.

import playout { Counts, Settings }
import ../support/arrivals { Arrival, spurt }
import ../support/player { Player }

// Plays ten seconds of items, after moving each one's creation time.
fn played_with_error(error: fn(Int) -> Duration) -> Player {
  arrivals =
    spurt([0; 500]).map(each => Arrival { ..each, created: each.created + error(each.sequence) })
  var player = Player(arrivals, Settings { min_delay: 60ms })
  player.run_to_end()
  player
}

test "a sender's clock that jumps forward costs the items that are waiting" {
  player = played_with_error(sequence => if sequence >= 200 { 1h } else { 0s })
  expect player.buffer.counts() == Counts { received: 500, played: 497, skipped: 3 }
}

test "a smaller jump forward costs no more than those and half its own length" {
  jump = 13 * each(0..50)
  player = played_with_error(sequence => if sequence >= 200 { 1ms * jump } else { 0s })
  waiting = if jump <= 440 { 0 } else { 3 }
  in_half = if jump <= 500 { jump / 2 / 20 } else { 0 }
  expect player.buffer.counts().played >= 500 - waiting - in_half

  // One tick over the lasting delay isn't worth a skip.
  expect player.buffer.delay() == if 20 < jump <= 480 { 80ms } else { 60ms }
}

test "a sender's clock that jumps back costs the length of a spike" {
  player = played_with_error(sequence => if sequence >= 200 { -1h } else { 0s })
  expect player.buffer.counts() == Counts { received: 500, played: 449, late: 51 }
  expect player.buffer.lasting_delay() == 60ms
}

test "one item from the far future costs the items that are waiting, and the length of a spike" {
  player = played_with_error(sequence => if sequence == 200 { 1h } else { 0s })
  expect player.buffer.counts() == Counts { received: 500, played: 446, late: 51, skipped: 3 }
}

test "one item from the far past costs only itself" {
  player = played_with_error(sequence => if sequence == 200 { -1h } else { 0s })
  expect player.buffer.counts() == Counts { received: 500, played: 499, late: 1 }
}

test "a sender's clock that jumps back leaves the delay that the jitter called for" {
  jitter = spurt(List.filled_by(290, n => some(100 * (n % 2)))) + spurt([0; 10], 290, 5800)
  jumped = spurt([0; 100], 300, 6000).map(each => Arrival { ..each, created: each.created - 1h })
  var player = Player(jitter + jumped)
  _ = player.ticks(355)
  expect player.ticks(2) == "? 351" and player.buffer.delay() == 100ms
}

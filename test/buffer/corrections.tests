// With no pause to change it in, the delay has to be corrected while items flow.

import playout { Settings }
import ../support/arrivals { Arrival, spurt }
import ../support/player { Player }

const eager = Settings { patience: 100ms, correction_spacing: 60ms, spike_onset: 0s }

// The lasting delay is 60 ms when the first item plays, and 0 from the seventh arrival on.
const shrinking = Settings { ..eager, target_loss: 0.13 }

test "a delay that's too long waits for a pause, and then skips now and then" {
  var player = Player(spurt([0; 20]), shrinking)
  expect player.ticks(18) == ". . . 0 1 2 3 4 5 6 [7]8 9 10 [11]12 13 14 15 16"
  expect player.buffer.delay() == 20ms and player.buffer.counts().skipped == 2
}

test "a delay that's too short waits for a pause, and then stretches now and then" {
  var player = Player(spurt([0, 100]) + spurt([0; 12], 2, 40), eager)
  expect player.ticks(18) == ". . . 0 ? 2 3 4 5 6 ~ 7 8 ~ 9 10 11 12"
  expect player.buffer.delay() == 100ms and player.buffer.counts().skipped == 0
}

test "the last item before a pause isn't skipped" {
  var player = Player(spurt([0; 8]) + spurt([0; 12], 8, 180), shrinking)
  if each(true, false) { player.buffer.mark_pause(after: 7) }
  expect player.ticks(17) == ". . . 0 1 2 3 4 5 6 7 8 9 10 11 12 [13]14"
}

test "a mark with no pause behind it doesn't prevent a skip, or put off the next" {
  var player = Player(spurt([0; 20]), shrinking)
  player.buffer.mark_pause(after: each(6, 7, 8))
  expect player.ticks(18) == ". . . 0 1 2 3 4 5 6 [7]8 9 10 [11]12 13 14 15 16"
}

test "a marked gap in the numbers puts off a skip, unless a mark with no gap came before it" {
  (has_empty_mark, said) = each((false, "5 6 7 8 [9]10"), (true, "5 [6]7 8 9 [10]11"))
  var player =
    Player(spurt([0; 3]) + spurt([0; 16], 4, 80), Settings { ..eager, initial_lateness: 0s })
  player.buffer.mark_pause(after: 2)
  if has_empty_mark { player.buffer.mark_pause(after: 1) }
  player.now = 200ms
  expect player.ticks(9) == "0 1 2 4 {said}"
}

test "a lost item leaves the delay alone while that waits for a pause" {
  var player = Player(spurt([0; 8]) + spurt([0; 8], 9, 180), Settings { ..shrinking, patience: 2s })
  expect player.ticks(13) == ". . . 0 1 2 3 4 5 6 7 ? 9"
  expect player.buffer.delay() == 60ms
}

test "a delay that's over an interval too short grows at the next gap" {
  var player = Player(spurt([0, 100, 0, 0, none, 0]), Settings { spike_onset: 0s })
  expect player.ticks(11) == ". . . 0 ? 2 3 ? ? ? 5"
  expect player.buffer.delay() == 100ms
}

test "once patience runs out, a lost item shortens the delay in place of a skip" {
  var player = Player(spurt([0; 8]) + spurt([0; 8], 9, 180), shrinking)
  expect player.ticks(12) == ". . . 0 1 2 3 4 5 6 7 9"
  expect player.buffer.delay() == 40ms and player.buffer.counts().skipped == 0
}

test "a skip never lands on an item that's past the maximum delay" {
  // Item 2 says that it was made before item 1.
  arrivals = spurt([0, 0]) + [Arrival { sequence: 2, created: 0ms, arrived: 0ms }]
  var player = Player(arrivals, Settings { ..eager, initial_lateness: 0s, max_delay: 100ms })
  expect player.ticks(1) == "0"
  player.now = 110ms
  expect player.ticks(2) == "1 [2]?"
}

test "with endless patience, the flow is left alone" {
  var player = Player(spurt([0; 500]), Settings { patience: Duration.from_ms(Int.max_value()) })
  _ = player.ticks(503)
  expect player.buffer.counts().played == 500 and player.buffer.delay() == 60ms
}

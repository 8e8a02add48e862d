// How long a pause lasts, marked or not, and how the delay changes in it.

import playout { Buffer, Settings }
import random
import ../support/arrivals { spurt }
import ../support/calls { Call }
import ../support/player { Player }
import ../support/traffic

test "a marked pause is covered as one, and keeps its length" {
  var player = Player(spurt([0, 0]) + spurt([0, 0], 2, 160))
  player.buffer.mark_pause(after: 1)
  expect player.ticks(13) == ". . . 0 1 . . . . . . 2 3"
}

test "a pause whose mark was lost shows when the next item arrives, and costs no item" {
  var player = Player(spurt([0, 0]) + spurt([0, 0], 2, 160))
  expect player.ticks(13) == ". . . 0 1 ? ? ? . . . 2 3"
}

test "a lost item just before a pause is concealed first" {
  var player = Player(spurt([0, none]) + spurt([0, 0], 2, 160))
  player.buffer.mark_pause(after: 1)
  expect player.ticks(13) == ". . . 0 ? . . . . . . 2 3"
}

test "the numbers may run on through a pause" {
  var player = Player(spurt([0, 0, none, none, 0, none, 0]))
  player.buffer.mark_pause(after: 1)
  expect player.ticks(10) == ". . . 0 1 . . 4 ? 6"
}

test "the delay shrinks in a pause, and not before" {
  var player = Player(spurt([0; 8]) + spurt([0, 0], 8, 280), Settings { target_loss: 0.15 })
  player.buffer.mark_pause(after: 7)
  expect player.ticks(11) == ". . . 0 1 2 3 4 5 6 7"
  expect player.buffer.lasting_delay() == 0ms and player.buffer.delay() == 60ms
  expect player.ticks(5) == ". . . 8 9"
  expect player.buffer.delay() == 0ms
}

test "a pause gives up at most half its length" {
  var player = Player(spurt([0; 8]) + spurt([0, 0], 8, 220), Settings { target_loss: 0.15 })
  player.buffer.mark_pause(after: 7)
  expect player.ticks(15) == ". . . 0 1 2 3 4 5 6 7 . . 8 9"
  expect player.buffer.lasting_delay() == 0ms and player.buffer.delay() == 40ms
}

test "the delay grows at a mark, even if the pause has no length" {
  // Item 1 is too late to play, which raises the lasting delay.
  var player = Player(spurt([0, 80, 0, 0, 0, 0, 0]), Settings { spike_onset: 0s })
  player.buffer.mark_pause(after: 4)
  expect player.ticks(11) == ". . . 0 ? 2 3 4 . 5 6"
  expect player.buffer.delay() == 80ms
}

test "a mark doesn't add to a delay that's already too long" {
  var player = Player(spurt([0; 8]) + spurt([0, 0], 8, 161), Settings { target_loss: 0.15 })
  player.buffer.mark_pause(after: 7)
  expect player.ticks(13) == ". . . 0 1 2 3 4 5 6 7 8 9"
}

test "pauses with no length don't put off a skip forever" {
  var player = Player(spurt([0; 500]))
  for after in 0..500 by 25 { player.buffer.mark_pause(after) }
  _ = player.ticks(500)
  expect player.buffer.delay() == 20ms and player.buffer.counts().skipped == 2
}

test "a slow item after a pause makes the pause longer" {
  var player =
    Player(spurt([0, 0]) + spurt([80, 60], 2, 80), Settings { min_delay: 60ms, target_loss: 0.5 })
  player.buffer.mark_pause(after: 1)
  expect player.ticks(10) == ". . . 0 1 . . . 2 3"
}

test "a mark that comes after its pause changes nothing" {
  var player = Player(spurt([0, 0, none, 0]))
  expect player.ticks(5) == ". . . 0 1"
  player.buffer.mark_pause(after: 0)
  expect player.ticks(2) == "? 3"
}

test "a mark that comes just after its item has played still counts" {
  var player = Player(spurt([0]))
  expect player.ticks(4) == ". . . 0"
  player.buffer.mark_pause(after: 0)
  expect player.ticks(1) == "."
}

test "as many marks as the capacity are all kept" {
  var player = Player(spurt([0, 0]), Settings { capacity: 2 })
  for after in [0, 1] { player.buffer.mark_pause(after) }
  expect player.ticks(6) == ". . . 0 1 ."
}

test "of too many marks, the nearest are kept" {
  var player = Player(spurt([0]), Settings { capacity: 2 })
  for after in [50, 60, 0, 70] { player.buffer.mark_pause(after) }
  expect player.ticks(5) == ". . . 0 ."
}

// The items after which the creation times leave a whole interval unaccounted for.
fn ends_of_phrases(calls: [Call], interval: Duration) -> List<Int> {
  var times = Map<Int, Duration>()
  for call in calls {
    if call is :receive(item, _) { times[item.sequence] = item.created }
  }

  times.filter_map((sequence, created) => {
    if (try times.get(sequence + 1)) - created >= interval * 2 { some(sequence) } else { none }
  })
}

test "marking the pauses that the creation times show never changes when an item plays" (
  seed: Int,
) {
  var rng = random.new(seed)
  settings = Settings { ..traffic.draw_settings(edit rng), capacity: 1000 }

  // A clock that goes back can hide a pause from the items around it, if those between are lost.
  calls = traffic.draw_calls(edit rng, settings, can_go_back: false)
  var marked = Buffer<Int>.new(settings), unmarked = Buffer<Int>.new(settings)
  for after in ends_of_phrases(calls, settings.interval) { marked.mark_pause(after) }
  for call in calls {
    if call is :mark_pause(_) { continue }
    with_marks = call.make(edit marked)
    without = call.make(edit unmarked)
    expect with_marks == without
      or (with_marks is :action(:cover(:pause)) and without is :action(:cover(:missing)))
  }
}

// Items that are already waiting when a faster trip shows how late they were.

import playout { Counts, Settings }
import ../support/arrivals { Arrival, spurt }
import ../support/player { Player }

// Items 0 to 299, none of which gets through before this time.
fn backlog(until: Duration) -> List<Arrival> {
  spurt([0; 300]).map(each => Arrival { ..each, arrived: max(each.created, until) })
}

// What a tick says when it skips these items, and plays the next.
fn skipping(first: Int, last: Int) -> Text {
  "{List.filled_by(last - first + 1, at => first + at)}{last + 1}"
}

test "a backlog's items that are over the maximum delay are skipped" {
  (until, max_delay, last_skipped) = each((800ms, 500ms, 14), (200ms, 100ms, 4))
  var player = Player(backlog(until), Settings { max_delay })
  _ = player.ticks(until / 20ms)
  expect player.ticks(1) == skipping(0, last_skipped)
  expect player.buffer.delay() == max_delay
}

test "each item of a backlog plays within the maximum delay, and as reported" {
  var player = Player(backlog(800ms))
  for tick in 0..330 {
    if player.tick() is :play(item) | :skip(_, some(item)) {
      age = 20ms * tick - item.created
      expect age <= 500ms and player.buffer.delay() == age
    }
  }

  expect player.buffer.counts().received == 300 and player.buffer.counts().waiting == 0
}

test "a backlog that's within the maximum delay plays at once" {
  var player = Player(backlog(400ms))
  _ = player.ticks(20)
  expect player.ticks(1) == "0" and player.buffer.delay() == 400ms
}

test "a slow first item's delay counts from the faster trips after it" {
  var player = Player(spurt([50, 35, 20]))
  expect player.ticks(5) == ". . . . 0" and player.buffer.delay() == 60ms
}

test "a slow queue that clears in mid-call has its stale items skipped" {
  var player = Player(spurt([700; 100]) + backlog(2700ms)[100..])
  _ = player.ticks(135)
  expect player.buffer.counts() == Counts { received: 100, played: 97, waiting: 3 }
  expect player.ticks(1) == skipping(97, 109) and player.buffer.delay() == 500ms
}

test "a pause in a backlog keeps half its length" {
  // Two phrases with 120 ms between them, all of which arrives at 300.
  var player = Player(spurt([300, 280]) + spurt([140, 120, 100, 80, 60, 40, 20, 0], 2, 160))
  if each(true, false) { player.buffer.mark_pause(after: 1) }
  _ = player.ticks(15)
  expect player.ticks(6) == "0 1 . . . 2" and player.buffer.delay() == 240ms
}

test "a pause in a backlog plays for as long unmarked as marked" {
  (pause, said) = each((300, "4 . . . . . . . . 5"), (100, "4 . . . 5"))
  arrivals = spurt([0; 5]) + spurt([0; 95], 5, 100 + pause)
  var player = Player(arrivals.map(each => Arrival { ..each, arrived: max(each.created, 440ms) }))
  if each(true, false) { player.buffer.mark_pause(after: 4) }
  _ = player.ticks(520 / 20)
  expect player.ticks(said.words().count()) == said
}

test "an item that's put over the maximum behind a playable one is skipped in its turn" {
  // Item 1 says that it was made a second later than it was, and is overtaken by item 2.
  arrivals = spurt([0, none, 0]) + [Arrival { sequence: 1, created: 1020ms, arrived: 40ms }]
  var player = Player(arrivals)
  expect player.ticks(7) == ". . [0]? . . 1 [2]?"
}

// This would run out of time if each faster trip visited every waiting item.
test "a backlog of half an hour plays just its last half second" {
  count = 90_000
  arrivals = spurt(List.filled_by(count + 1, n => some(20 * (count - n))))
  var player = Player(arrivals, Settings { capacity: count + 1, resolution: 100ms })
  player.now = 20ms * count
  expect player.ticks(1) == skipping(0, count - 26) and player.buffer.delay() == 500ms
}

// Items that are already waiting when a faster trip shows how late they were.

import playout { Counts, Settings }
import ../support/script { Arrival, Script, spurt }

// Items 0 to 299, none of which gets through before this time.
fn backlog(until: Int) -> List<Arrival> {
  spurt([0; 300]).map(each => Arrival { ..each, arrived: max(each.created, until) })
}

// What a tick says when it skips these items, and plays the next.
fn skipping(first: Int, last: Int) -> Text {
  "{List.filled_by(last - first + 1, at => first + at)}{last + 1}"
}

test "a backlog's items that are over the maximum delay are skipped" {
  (until, max_delay, last_skipped) = each((800, 500ms, 14), (200, 100ms, 4))
  var script = Script(backlog(until), Settings { max_delay })
  _ = script.ticks(until / 20)
  expect script.ticks(1) == skipping(0, last_skipped)
  expect script.buffer.delay() == max_delay
}

test "each item of a backlog plays within the maximum delay, and as reported" {
  var script = Script(backlog(800))
  for tick in 0..330 {
    if script.tick() is :play(item) | :skip(_, some(item)) {
      age = 20ms * tick - item.created
      expect age <= 500ms and script.buffer.delay() == age
    }
  }

  expect script.buffer.counts().received == 300 and script.buffer.counts().waiting == 0
}

test "a backlog that's within the maximum delay plays at once" {
  var script = Script(backlog(400))
  _ = script.ticks(20)
  expect script.ticks(1) == "0" and script.buffer.delay() == 400ms
}

test "a slow first item's delay counts from the faster trips after it" {
  var script = Script(spurt([50, 35, 20]))
  expect script.ticks(5) == ". . . . 0" and script.buffer.delay() == 60ms
}

test "a slow queue that clears in mid-call has its stale items skipped" {
  var script = Script(spurt([700; 100]) + backlog(2700)[100..])
  _ = script.ticks(135)
  expect script.buffer.counts() == Counts { received: 100, played: 97, waiting: 3 }
  expect script.ticks(1) == skipping(97, 109) and script.buffer.delay() == 500ms
}

test "a pause in a backlog keeps half its length" {
  // Two phrases with 120 ms between them, all of which arrives at 300.
  var script = Script(spurt([300, 280]) + spurt([140, 120, 100, 80, 60, 40, 20, 0], 2, 160))
  if each(true, false) { script.buffer.mark_pause(after: 1) }
  _ = script.ticks(15)
  expect script.ticks(6) == "0 1 . . . 2" and script.buffer.delay() == 240ms
}

test "a pause in a backlog plays for as long unmarked as marked" {
  (pause, said) = each((300, "4 . . . . . . . . 5"), (100, "4 . . . 5"))
  arrivals = spurt([0; 5]) + spurt([0; 95], 5, 100 + pause)
  var script = Script(arrivals.map(each => Arrival { ..each, arrived: max(each.created, 440) }))
  if each(true, false) { script.buffer.mark_pause(after: 4) }
  _ = script.ticks(520 / 20)
  expect script.ticks(said.words().count()) == said
}

test "an item that's put over the maximum behind a playable one is skipped in its turn" {
  // Item 1 says that it was made a second later than it was, and is overtaken by item 2.
  arrivals = spurt([0, none, 0]) + [Arrival { sequence: 1, created: 1020, arrived: 40 }]
  var script = Script(arrivals)
  expect script.ticks(7) == ". . [0]? . . 1 [2]?"
}

// This would run out of time if each faster trip visited every waiting item.
test "a backlog of half an hour plays just its last half second" {
  count = 90_000
  arrivals = spurt(List.filled_by(count + 1, n => some(20 * (count - n))))
  var script = Script(arrivals, Settings { capacity: count + 1, resolution: 100ms })
  script.now = 20 * count
  expect script.ticks(1) == skipping(0, count - 26) and script.buffer.delay() == 500ms
}

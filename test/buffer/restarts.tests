// Examples of what a restart forgets, and what it keeps.

import playout { Buffer, Counts, Item, Settings }
import ../support/arrivals { spurt, steady }
import ../support/player { Player }

// What `ticks` says while these items play.
fn playing(from: Int, to: Int) -> Text {
  List.filled_by(to - from + 1, at => "{from + at}").join(" ")
}

fn item(n: Int) -> Item<Int> { Item { sequence: n, created: 20ms * n, value: n } }

test "a restart loses nothing to a slower route" {
  var player = Player(steady(0, 99) + steady(100, 139, trip: 600))
  player.run_to(2510ms)
  var unaware = copy player
  expect player.buffer.lasting_delay() == 0ms
  expect player.buffer.restart().is_empty()
  expect player.buffer.lasting_delay() == 60ms
  expect player.ticks(47) == ". . . . . . . {playing(100, 139)}"

  unaware.run_to(4000ms)
  expect unaware.buffer.counts().late == 40
  expect player.buffer.counts() == Counts { received: 140, played: 140 }
}

test "a restart hands back the waiting items, and a second one changes nothing" {
  var player = Player(steady(0, 19))
  player.run_to(190ms)
  expect player.buffer.restart() == [item(7), item(8), item(9)]
  if each(false, true) { expect player.buffer.restart().is_empty() }
  expect player.buffer.counts() == Counts { received: 10, played: 7, skipped: 3 }
  expect player.buffer.delay() == 60ms
  expect player.ticks(13) == ". . . {playing(10, 19)}"
}

fn after_jitter() -> Player {
  trips = List.filled_by(200, n => some(100 * (n % 2)))
  var player = Player(spurt(trips) + steady(250, 269))
  player.run_to(4510ms)
  player
}

test "a restart forgets the lateness, and reports the old delay until an item plays" {
  var player = after_jitter()
  expect player.buffer.lasting_delay() == 100ms
  player.buffer.restart()
  expect player.buffer.lasting_delay() == 60ms
  player.run_to(5040ms)
  expect player.buffer.delay() == 100ms
  expect player.ticks(1) == "250" and player.buffer.delay() == 60ms

  var unaware = after_jitter()
  unaware.run_to(5080ms)
  expect unaware.ticks(1) == "250"
}

test "a restart ends a spike" {
  var player = Player(steady(0, 19) + steady(20, 20, trip: 300) + steady(50, 59))
  player.run_to(680ms)
  expect player.ticks(1) == "20"
  player.run_to(810ms)
  expect player.buffer.is_in_spike(810ms)
  player.buffer.restart()
  expect not player.buffer.is_in_spike(810ms)
  player.run_to(1040ms)
  expect player.ticks(10) == playing(50, 59)
}

test "a restart forgets the pause marks" {
  (restarts, said) = each((true, "?"), (false, "."))
  var player = Player(steady(0, 4) + steady(10, 12) + steady(14, 19))
  player.buffer.mark_pause(after: 12)
  player.run_to(190ms)
  if restarts { player.buffer.restart() }
  player.run_to(300ms)
  expect player.ticks(1) == said
}

test "a restart before the first item changes nothing" {
  var player = Player(steady(0, 19))
  expect player.buffer.restart().is_empty() and player.buffer.delay() is none
  expect player.ticks(23) == ". . . {playing(0, 19)}"
}

test "nothing plays twice or out of order across a restart" {
  copies = steady(6, 7, trip: 80)
  var player = Player(steady(0, 4) + steady(5, 5, trip: 100) + steady(6, 12) + copies)
  player.run_to(190ms)
  expect player.buffer.restart() == [item(7), item(8), item(9)]
  expect player.ticks(6) == ". . . 10 11 12"
  expect player.buffer.counts()
    == Counts { received: 15, played: 9, late: 1, skipped: 3, duplicate: 2 }
}

test "an item that a handed-back one overtook is the first after a restart" {
  var player = Player(steady(0, 7) + steady(8, 8, trip: 40) + steady(9, 9))
  player.run_to(190ms)
  expect player.buffer.restart() == [item(7), item(9)]
  expect player.ticks(4) == ". . . 8"
}

test "a handed-back item never comes back, however small the buffer" {
  var buffer = Buffer<Int>.new(Settings { capacity: 1 })
  expect buffer.receive(item(5), 120ms) == :waiting and buffer.receive(item(6), 120ms) == :skipped
  expect buffer.restart() == [item(5)]
  expect buffer.receive(item(5), 140ms) == :duplicate and buffer.receive(item(7), 140ms) == :waiting
  expect buffer.restart() == [item(7)]
  expect buffer.receive(item(5), 160ms) == :late and buffer.receive(item(7), 160ms) == :duplicate
}

test "a straggler from a faster route undoes a restart, and another restart mends that" {
  (restarts_again, late) = each((false, 10), (true, 0))
  var player = Player(steady(0, 9) + steady(10, 19, trip: 600))
  player.run_to(170ms)
  player.buffer.restart()
  player.run_to(190ms)
  if restarts_again { player.buffer.restart() }
  player.run_to(2000ms)
  expect player.buffer.counts().late == late
}

test "a late item's trip is the first after a restart" {
  (is_lost, plays, delay) = each((false, 500ms, 205ms), (true, 560ms, 60ms))
  straggler = if is_lost { [] } else { steady(5, 5, trip: 95) }
  var player = Player(steady(0, 4) + straggler + steady(6, 9) + steady(10, 19, trip: 300))
  player.run_to(190ms)
  player.buffer.restart()
  player.run_to(plays - 20ms)
  expect player.buffer.counts().late == straggler.size
  expect player.ticks(1) == "10" and player.buffer.delay() == delay
}

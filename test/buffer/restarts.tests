// Examples of what a restart forgets, and what it keeps.

import playout { Buffer, Counts, Item, Settings }
import ../support/script { Arrival, Script, spurt }

// Item n is made at 20n ms, and takes this long to arrive.
fn steady(from: Int, to: Int, trip: Int = 0) -> List<Arrival> {
  spurt(List.filled(to - from + 1, some(trip)), first: from, start: 20 * from)
}

// What `ticks` says while these items play.
fn playing(from: Int, to: Int) -> Text {
  List.filled_by(to - from + 1, at => "{from + at}").join(" ")
}

fn item(n: Int) -> Item<Int> { Item { sequence: n, created: 20ms * n, value: n } }

test "a restart loses nothing to a slower route" {
  var script = Script(steady(0, 99) + steady(100, 139, trip: 600))
  script.run_to(2510)
  var unaware = copy script
  expect script.buffer.lasting_delay() == 0ms
  expect script.buffer.restart().is_empty()
  expect script.buffer.lasting_delay() == 60ms
  expect script.ticks(47) == ". . . . . . . {playing(100, 139)}"

  unaware.run_to(4000)
  expect unaware.buffer.counts().late == 40
  expect script.buffer.counts() == Counts { received: 140, played: 140 }
}

test "a restart hands back the waiting items, and a second one changes nothing" {
  var script = Script(steady(0, 19))
  script.run_to(190)
  expect script.buffer.restart() == [item(7), item(8), item(9)]
  if each(false, true) { expect script.buffer.restart().is_empty() }
  expect script.buffer.counts() == Counts { received: 10, played: 7, skipped: 3 }
  expect script.buffer.delay() == 60ms
  expect script.ticks(13) == ". . . {playing(10, 19)}"
}

fn after_jitter() -> Script {
  trips = List.filled_by(200, n => some(100 * (n % 2)))
  var script = Script(spurt(trips) + steady(250, 269))
  script.run_to(4510)
  script
}

test "a restart forgets the lateness, and reports the old delay until an item plays" {
  var script = after_jitter()
  expect script.buffer.lasting_delay() == 100ms
  script.buffer.restart()
  expect script.buffer.lasting_delay() == 60ms
  script.run_to(5040)
  expect script.buffer.delay() == 100ms
  expect script.ticks(1) == "250" and script.buffer.delay() == 60ms

  var unaware = after_jitter()
  unaware.run_to(5080)
  expect unaware.ticks(1) == "250"
}

test "a restart ends a spike" {
  var script = Script(steady(0, 19) + steady(20, 20, trip: 300) + steady(50, 59))
  script.run_to(680)
  expect script.ticks(1) == "20"
  script.run_to(810)
  expect script.buffer.is_in_spike(810ms)
  script.buffer.restart()
  expect not script.buffer.is_in_spike(810ms)
  script.run_to(1040)
  expect script.ticks(10) == playing(50, 59)
}

test "a restart forgets the pause marks" {
  (restarts, said) = each((true, "?"), (false, "."))
  var script = Script(steady(0, 4) + steady(10, 12) + steady(14, 19))
  script.buffer.mark_pause(after: 12)
  script.run_to(190)
  if restarts { script.buffer.restart() }
  script.run_to(300)
  expect script.ticks(1) == said
}

test "a restart before the first item changes nothing" {
  var script = Script(steady(0, 19))
  expect script.buffer.restart().is_empty() and script.buffer.delay() is none
  expect script.ticks(23) == ". . . {playing(0, 19)}"
}

test "nothing plays twice or out of order across a restart" {
  copies = steady(6, 7, trip: 80)
  var script = Script(steady(0, 4) + steady(5, 5, trip: 100) + steady(6, 12) + copies)
  script.run_to(190)
  expect script.buffer.restart() == [item(7), item(8), item(9)]
  expect script.ticks(6) == ". . . 10 11 12"
  expect script.buffer.counts()
    == Counts { received: 15, played: 9, late: 1, skipped: 3, duplicate: 2 }
}

test "an item that a handed-back one overtook is the first after a restart" {
  var script = Script(steady(0, 7) + steady(8, 8, trip: 40) + steady(9, 9))
  script.run_to(190)
  expect script.buffer.restart() == [item(7), item(9)]
  expect script.ticks(4) == ". . . 8"
}

test "a handed-back item never comes back, however small the buffer" {
  var buffer = Buffer<Int>.new(Settings { capacity: 1 })
  expect buffer.receive(item(5), 120ms) == :waiting and buffer.receive(item(6), 120ms) == :skipped
  expect buffer.restart() == [item(5)]
  expect buffer.receive(item(5), 140ms) == :duplicate and buffer.receive(item(7), 140ms) == :waiting
  expect buffer.restart() == [item(7)]
  expect buffer.receive(item(5), 160ms) == :late and buffer.receive(item(7), 160ms) == :duplicate
}

test "a straggler from a faster route undoes a restart, and another restart mends that" {
  (restarts_again, late) = each((false, 10), (true, 0))
  var script = Script(steady(0, 9) + steady(10, 19, trip: 600))
  script.run_to(170)
  script.buffer.restart()
  script.run_to(190)
  if restarts_again { script.buffer.restart() }
  script.run_to(2000)
  expect script.buffer.counts().late == late
}

test "a late item's trip is the first after a restart" {
  (is_lost, plays, delay) = each((false, 500, 205ms), (true, 560, 60ms))
  straggler = if is_lost { [] } else { steady(5, 5, trip: 95) }
  var script = Script(steady(0, 4) + straggler + steady(6, 9) + steady(10, 19, trip: 300))
  script.run_to(190)
  script.buffer.restart()
  script.run_to(plays - 20)
  expect script.buffer.counts().late == straggler.size
  expect script.ticks(1) == "10" and script.buffer.delay() == delay
}

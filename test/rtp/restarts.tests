// Examples of what restarting an RTP receiver does.

import playout { Counts }
import playout/rtp { Packet }
import ../support/wire { Wire, on_time, packet, packets }

test "a restart before the first packet changes nothing" {
  var wire = Wire(packets(0, 19))
  expect wire.receiver.restart().is_empty()
  wire.run_to(1s)
  expect wire.plays() == on_time(packets(0, 19))
}

test "a restart loses nothing to a hold" {
  resumed = packets(40, 79).map(each => Packet { ..each, arrived: each.arrived + 5s })
  var wire = Wire(packets(0, 39) + resumed)
  wire.run_to(5710ms)
  var unaware = copy wire
  expect wire.receiver.restart().is_empty()
  wire.run_to(7s)
  expect wire.plays()
    == on_time(packets(0, 39)) + resumed.map(each => (20ms * each.value + 5060ms, each))
  expect wire.receiver.counts() == Counts { received: 80, played: 80 }
  expect wire.receiver.strays() == 0 and wire.receiver.takeovers() == 0

  unaware.run_to(7s)
  expect unaware.receiver.counts().late == 40
}

test "a restart hands back the current stream's packets, and leaves the newcomer alone" {
  second = packets(0, 2).map(each => Packet { ..each, source: 2, arrived: each.arrived + 385ms })
  var wire = Wire(packets(0, 19) + second)
  wire.run_to(410ms)
  expect wire.receiver.restart() == packets(18, 19)
  expect wire.receiver.counts().waiting == 2 and wire.receiver.delay() == 60ms
  wire.run_to(420ms)
  expect wire.receiver.takeovers() == 0
  wire.run_to(440ms)
  expect wire.receiver.takeovers() == 1
  wire.run_to(1s)
  expect wire.plays()
    == on_time(packets(0, 17)) + [(460ms, second[0]), (480ms, second[1]), (500ms, second[2])]
  expect wire.receiver.counts() == Counts { received: 23, played: 21, skipped: 2 }
  expect wire.receiver.strays() == 0 and wire.receiver.takeovers() == 1
}

test "the first packet after a restart still has to fit, and copies still don't play" {
  stranger = Packet { ..packet(10), source: 2, arrived: 195ms }
  copies = packets(6, 7).map(each => Packet { ..each, arrived: 195ms })
  var wire = Wire(packets(0, 19) + [stranger] + copies)
  wire.run_to(190ms)
  expect wire.receiver.restart() == packets(7, 9)
  wire.run_to(1s)
  expect wire.covers(:pause, 200ms, 240ms)
  expect wire.plays() == on_time(packets(0, 6) + packets(10, 19))
  expect wire.receiver.counts() == Counts { received: 23, played: 17, skipped: 4, duplicate: 2 }
  expect wire.receiver.strays() == 1
}

test "a packet from below a takeover is late each time it comes, even after a restart" {
  below = [Packet { ..packet(119), arrived: 2452ms }, Packet { ..packet(119), arrived: 2455ms }]
  var wire = Wire(packets(0, 19) + packets(120, 139) + below)
  wire.run_to(2420ms)
  expect wire.receiver.takeovers() == 0
  wire.run_to(2450ms)
  expect wire.receiver.takeovers() == 1 and wire.receiver.restart() == packets(120, 122)
  wire.run_to(2520ms)
  expect wire.plays().last() == (2520ms, packet(123)) and wire.receiver.delay() == 60ms
  wire.run_to(3s)
  expect wire.receiver.counts() == Counts { received: 42, played: 37, late: 2, skipped: 3 }
}

// Examples of what an RTP receiver does.

import playout { Counts, InvalidSettings, Settings }
import playout/rtp { InvalidRtpSettings, Packet, Receiver }
import ../support/wire { Wire, on_time, packet, packets }

test "packets play in order and as they came, though their numbers and timestamps wrap" {
  var sent = packets(0, 39).map(each => Packet {
    ..each,
    number: each.number +% 65_530,
    timestamp: each.timestamp +% 4_294_966_496,
  })

  sent[5].arrived = 130ms
  var wire = Wire(sent + [Packet { ..sent[5], arrived: 300ms }])
  wire.run_to(1s)
  expect wire.plays() == on_time(sent)
  expect wire.receiver.counts() == Counts { received: 41, played: 40, duplicate: 1 }
  expect wire.receiver.strays() == 0 and wire.receiver.takeovers() == 0
}

test "a stray number, source or timestamp costs only its own packet" {
  strays = [
    Packet { source: 1, number: 30_000, timestamp: 1600, value: -1, arrived: 210ms },
    Packet { source: 2, number: 21, timestamp: 3360, value: -2, arrived: 410ms },
    Packet { source: 1, number: 31, timestamp: 28_804_960, value: -3, arrived: 610ms },
  ]
  var wire = Wire(packets(0, 39) + strays)
  wire.run_to(1s)
  expect wire.plays() == on_time(packets(0, 39))
  expect not wire.actions.any(action => action is :skip(_, _))
  expect wire.receiver.counts() == Counts { received: 43, played: 40, skipped: 3 }
  expect wire.receiver.strays() == 3 and wire.receiver.takeovers() == 0
}

test "copies that come seconds later are duplicates" {
  var wire = Wire(packets(0, 39) + packets(10, 14).map(each => Packet { ..each, arrived: 8s }))
  wire.run_to(9s)
  expect wire.plays() == on_time(packets(0, 39))
  expect wire.receiver.counts() == Counts { received: 45, played: 40, duplicate: 5 }
  expect wire.receiver.takeovers() == 0
}

test "a newcomer is dropped by another stranger or a higher number, and not by a lower one" {
  var receiver = Receiver<Int>.new(8000)
  receiver.receive(packet(1))
  expect receiver.receive(Packet { ..packet(1), source: 2 }) == :waiting
  receiver.receive(packet(each(0, 1)))
  expect receiver.strays() == 0
  receiver.receive(Packet { ..packet(1), source: 3 })
  expect receiver.strays() == 1
  receiver.receive(packet(2))
  expect receiver.strays() == 2
}

test "a tick hands back the packets that it skips" {
  var receiver = Receiver<Int>.new(8000)
  for each in packets(0, 2) { receiver.receive(each) }
  expect receiver.tick(530ms) == :skip(packets(0, 1), packet(2))
  expect receiver.delay() == 490ms
  expect receiver.counts() == Counts { received: 3, played: 1, skipped: 2 }
}

test "a clock rate is from 1,000 to 1,000,000 Hz, and the settings are a plain buffer's" {
  expect Receiver<Int>.new(each(999, 1_000_001, 0, -8000)) fails InvalidRtpSettings.clock_rate
  expect Receiver<Int>.new(8000, Settings { capacity: 0 }) fails InvalidSettings.capacity
  settings = Settings { interval: 10ms }
  expect Receiver<Int>.new(each(1000, 1_000_000), settings).settings() == settings
}

test "telephone keys pass for jitter, unless they're given the timestamps that voice would have" {
  is_restamped = each(false, true)
  var sent = packets(0, 2499)
  for first in 1000..=1120 by 40 {
    sent[first].marker = true
    for at in first + 1..first + 8 {
      if not is_restamped { sent[at].timestamp = sent[first].timestamp }
    }
  }

  var wire = Wire(sent), longest = 0s
  wire.run_to(19_980ms)
  skipped_before = wire.receiver.counts().skipped
  for tick in 1000..2550 {
    wire.run_to(20ms * tick)
    longest = max(longest, wire.receiver.lasting_delay())
  }

  if is_restamped {
    expect wire.receiver.counts().skipped == skipped_before and longest == 0s
  } else {
    expect wire.receiver.counts().skipped == 18 and longest == 100ms
  }
}

test "a stranger doesn't end the current stream's silence" {
  stranger = Packet { ..packet(0), source: 2, arrived: 599_500ms }
  resumed = Packet { ..packet(5), timestamp: 4_799_840, arrived: 600_080ms }
  var wire = Wire(packets(0, 4) + [stranger, resumed])
  wire.run_to(601s)
  expect wire.plays() == on_time(packets(0, 4)) + [(600_100ms, resumed)]
  expect wire.receiver.delay() == 60ms
  expect wire.receiver.strays() == 1 and wire.receiver.takeovers() == 0
}

test "a stranger that finds the newcomer full is skipped, and isn't a stray" {
  strangers =
    packets(0, 2).map(each => Packet { ..each, source: 2, arrived: 5ms * (each.value + 1) })
  receiver = Receiver<Int>.new(8000, Settings { capacity: 2 })
  var wire = Wire { ..Wire(packets(0, 1) + strangers), receiver }
  wire.run_to(15ms)
  expect wire.receiver.counts() == Counts { received: 4, waiting: 3, skipped: 1 }
  expect wire.receiver.strays() == 0
  wire.run_to(1s)
  expect wire.plays() == on_time(packets(0, 1))
  expect wire.receiver.counts() == Counts { received: 5, played: 2, skipped: 3 }
  expect wire.receiver.strays() == 2 and wire.receiver.takeovers() == 0
}

// Examples of when an RTP receiver turns to a new stream.

import playout { Counts, Settings }
import playout/rtp { Packet, Receiver }
import ../support/wire { Wire, on_time, packet, packets }

type Change = source | numbers | timestamps

fn changed(sent: Packet<Int>, change: Change) -> Packet<Int> {
  match change {
    :source => Packet { ..sent, source: 2 }
    :numbers => Packet { ..sent, number: sent.number - 20 }
    :timestamps => Packet { ..sent, timestamp: sent.timestamp -% 28_800_000 }
  }
}

test "a sender that changes its source, numbers or timestamps plays on without a gap" {
  change = each(Change.all)
  sent = packets(0, 19) + packets(20, 39).map(each => changed(each, change))
  var wire = Wire(sent)
  wire.run_to(440ms)
  expect wire.receiver.takeovers() == 0
  wire.run_to(460ms)
  expect wire.receiver.takeovers() == 1
  wire.run_to(1s)
  expect wire.plays() == on_time(sent)
  expect wire.receiver.counts() == Counts { received: 40, played: 40 }
  expect wire.receiver.takeovers() == 1 and wire.receiver.strays() == 0
}

test "a number that's 100 higher is in the same stream" {
  sent = packets(0, 19) + packets(119, 139)
  var wire = Wire(sent)
  wire.run_to(3s)
  expect wire.plays() == on_time(sent)
  expect wire.receiver.takeovers() == 0
}

test "a number that's 101 higher begins a new stream, and one below that is then late" {
  sent = packets(0, 19) + packets(120, 139)
  var wire = Wire(sent + [Packet { ..packet(119), arrived: 2450ms }])
  wire.run_to(2420ms)
  expect wire.receiver.takeovers() == 0
  wire.run_to(2440ms)
  expect wire.receiver.takeovers() == 1 and wire.receiver.delay() == 60ms
  wire.run_to(3s)
  expect wire.plays() == on_time(sent)
  expect wire.receiver.counts() == Counts { received: 41, played: 40, late: 1 }
}

test "copies don't make up a newcomer's three numbers, even if its buffer has forgotten them" {
  var receiver = Receiver<Int>.new(8000, Settings { capacity: each(1, 1000) })
  receiver.receive(Packet { ..packet(0), source: 2 })
  expect receiver.tick(60ms) is :play(_)
  for n in [7, 5, 5, 7, 5] { receiver.receive(Packet { ..packet(n), arrived: 140ms }) }
  _ = receiver.tick(140ms)
  expect receiver.takeovers() == 0
  receiver.receive(Packet { ..packet(each(4, 6, 8)), arrived: 160ms })
  _ = receiver.tick(160ms)
  expect receiver.takeovers() == 1
}

// Examples of how an RTP receiver names a gap, and of strangers that come during one.

import playout { Counts, Gap }
import playout/rtp { InvalidRtpSettings, Packet, Receiver }
import ../support/wire { Wire, on_time, packet, packets }

// Twenty packets, with a pause of a second before packet 10.
fn two_phrases() -> List<Packet<Int>> {
  packets(0, 9) + packets(10, 19).map(each => Packet {
    ..each,
    timestamp: each.timestamp + 8000,
    arrived: each.arrived + 1s,
    marker: each.number == 10,
  })
}

fn stranger(n: Int, arrived: Duration) -> Packet<Int> { Packet { ..packet(n), source: 2, arrived } }

test "a gap is only concealed up to the limit" {
  sent = two_phrases()
  var wire = Wire(sent)
  wire.run_to(2s)
  expect wire.plays()[9..11] == [(240ms, sent[9]), (1260ms, sent[10])]
  expect wire.covers(:missing, 260ms, 340ms) and wire.covers(:pause, 360ms, 1240ms)

  // The limit begins again once something has played.
  expect wire.covers(:missing, 1460ms, 1540ms) and wire.covers(:pause, 1560ms, 2s)
}

test "a pause after a flagged packet isn't concealed at all" {
  var sent = two_phrases()
  sent[9].is_last_before_pause = true
  var wire = Wire(sent)
  wire.run_to(2s)
  expect wire.plays()[9..11] == [(240ms, sent[9]), (1260ms, sent[10])]
  expect wire.covers(:pause, 260ms, 1240ms)
}

test "a limit of zero conceals nothing, and a negative one is refused" {
  var wire = Wire { ..Wire(two_phrases()), receiver: Receiver.new(8000, concealment_limit: 0s) }
  wire.run_to(2s)
  expect wire.plays().size == 20 and not wire.actions.has(:cover(:missing))
  expect Receiver<Int>.new(
    8000,
    concealment_limit: each(-1ms, -1us),
  ) fails InvalidRtpSettings.concealment_limit
}

test "a tick that only skips counts toward the limit" {
  var receiver = Receiver<Int>.new(8000, concealment_limit: 21ms)
  for each in packets(0, 1) { receiver.receive(each) }
  expect receiver.tick(60ms) == :play(packet(0))
  expect receiver.tick(600ms) == :skip([packet(1)], none)
  expect receiver.tick(620ms) == :cover(:missing)
  expect receiver.tick(640ms) == :cover(:pause)
}

test "two numbers from a second sender wait through a pause, and change no tick" {
  var alone = Wire(two_phrases())
  var wire = Wire(two_phrases() + [stranger(0, 500ms), stranger(1, 520ms), stranger(1, 520ms)])
  wire.run_to(1180ms)
  expect wire.receiver.counts() == Counts { received: 13, played: 10, waiting: 2, duplicate: 1 }
  expect wire.receiver.strays() == 0
  wire.run_to(1200ms)
  expect wire.receiver.counts().waiting == 1 and wire.receiver.strays() == 2

  wire.run_to(2s)
  alone.run_to(2s)
  expect wire.actions == alone.actions
  expect wire.receiver.counts() == Counts { received: 23, played: 20, skipped: 2, duplicate: 1 }
}

test "three numbers from a second sender take over in a pause, until the first comes back" {
  sent = two_phrases()
  others = [stranger(0, 500ms), stranger(1, 520ms), stranger(2, 540ms)]
  var wire = Wire(sent + others)
  for (time, takeovers) in [(520ms, 0), (540ms, 1), (1220ms, 1), (1240ms, 2), (2s, 2)] {
    wire.run_to(time)
    expect wire.receiver.takeovers() == takeovers
  }

  expect wire.plays()[10..14]
    == [(560ms, others[0]), (580ms, others[1]), (600ms, others[2]), (1260ms, sent[10])]
  expect wire.receiver.counts() == Counts { received: 23, played: 23 }
}

test "a duplicate's flag marks a pause" {
  (is_last_before_pause, gap) = each((true, Gap.pause), (false, Gap.missing))
  var wire = Wire(packets(0, 4) + [Packet { ..packet(4), arrived: 100ms, is_last_before_pause }])
  wire.run_to(240ms)
  expect wire.receiver.counts() == Counts { received: 6, played: 5, duplicate: 1 }
  expect wire.plays() == on_time(packets(0, 4)) and wire.covers(gap, 160ms, 240ms)
}

// The RTP receiver's rules in NOTES.md, as a user could check them, on generated and long calls.

import playout { Buffer, Counts, Item, Settings }
import random { Rng }
import playout/rtp { Action, Packet, Receiver }
import ../support/traffic { pick }
import ../support/wire { Wire, as_packets, packet, packets }

// Puts a plain stream's items in packets, with numbers and timestamps that start anywhere.
data Sender { rate: Int, first_number: Int, first_timestamp: Int }

fn Sender.draw(edit rng: Rng) -> Sender {
  Sender {
    rate: pick(edit rng, [1000, 8000, 44_100, 90_000, 1_000_000]),
    first_number: pick(edit rng, [-rng.below(200), rng.below(1 << 16)]),
    first_timestamp: pick(edit rng, [-rng.below(1000), rng.below(1 << 32)]),
  }
}

fn Sender.units(self, time: Duration) -> Int {
  time.micros().mul_div(@rate, 1_000_000, :floor) else panic("the drawn times are within a century")
}

fn Sender.wrap(self, item: Item<Int>, arrived: Duration, edit rng: Rng) -> Packet<Int> {
  Packet {
    source: 1,
    number: u16.wrap(@first_number + item.sequence),
    timestamp: u32.wrap(@first_timestamp + @units(item.created)),
    marker: rng.chance(0.05),
    value: item.value,
    arrived,
    is_last_before_pause: rng.chance(0.05),
  }
}

test "a stream whose packets all fit plays as in a plain buffer, wherever it starts" (seed: Int) {
  var rng = random.new(seed)
  settings = traffic.draw_settings(edit rng)
  sender = Sender.draw(edit rng)
  var receiver = Receiver<Int>.new(sender.rate, settings)
  var plain = Buffer<Packet<Int>>.new(settings), start: Int? = none
  for call in traffic.draw_calls(edit rng, settings, can_go_back: false) {
    if call is :receive(item, arrived) {
      sent = sender.wrap(item, arrived, edit rng)
      first_units = start else sender.units(item.created)
      start = first_units
      created =
        1us * ((sender.units(item.created) - first_units) * 1_000_000).floor_div(sender.rate)
      if sent.marker { plain.mark_pause(after: item.sequence - 1) }
      receipt = plain.receive(Item { sequence: item.sequence, created, value: sent }, arrived)
      if sent.is_last_before_pause { plain.mark_pause(after: item.sequence) }
      expect receiver.receive(sent) == receipt
    } else if call is :tick(now) {
      action = receiver.tick(now)
      expected = as_packets(plain.tick(now))
      expect action == expected or (action is :cover(:pause) and expected is :cover(:missing))
      expect receiver.is_in_spike(now) == plain.is_in_spike(now)
    }

    expect receiver.counts() == plain.counts() and receiver.delay() == plain.delay()
    expect receiver.lasting_delay() == plain.lasting_delay()
  }
}

test "strangers change nothing about the current stream, until one takes over" (seed: Int) {
  var rng = random.new(seed)
  settings = traffic.draw_settings(edit rng)
  sender = Sender.draw(edit rng)
  var alone = Receiver<Int>.new(sender.rate, settings), crowded = copy alone
  for call in traffic.draw_calls(edit rng, settings, can_go_back: false) {
    if call is :receive(item, arrived) {
      sent = sender.wrap(item, arrived, edit rng)
      expect crowded.receive(sent) == alone.receive(sent)
      if rng.chance(0.7) { continue }
      crowded.receive(pick(edit rng, [
        Packet { ..sent, source: 2 },
        Packet { ..sent, number: sent.number +% 30_000 },
        Packet { ..sent, timestamp: sent.timestamp +% (1 << 30) },
      ]))
    } else if call is :tick(now) {
      action = crowded.tick(now)
      if crowded.takeovers() > 0 { break }
      expect action == alone.tick(now) and crowded.is_in_spike(now) == alone.is_in_spike(now)
    }

    expect crowded.delay() == alone.delay() and crowded.lasting_delay() == alone.lasting_delay()
  }
}

type Source = u32 where it <= 1

type WildStep =
  | receive(Source, u16, u32, Bool, Duration)
  | run(Source, u16, u32)
  | tick(Duration)
  | restart

test "every packet is counted once, whatever its header and times" (steps: List<WildStep>) {
  settings = each(Settings {}, Settings { capacity: 2, max_delay: 100_000h, resolution: 100_000h })
  var receiver = Receiver<Int>.new(each(1000, 1_000_000), settings)
  var counts = Counts {}, waiting = Set<Int>()
  restarts = each(false, true)
  for step in steps {
    for sent in arrivals_of(step) {
      counts.received += 1
      match receiver.receive(Packet { ..sent, value: counts.received }) {
        :waiting => waiting.add(counts.received)
        :late => counts.late += 1
        :skipped => counts.skipped += 1
        :duplicate => counts.duplicate += 1
      }
    }

    if step is :restart and restarts {
      for each in receiver.restart() {
        expect waiting.swap_remove(each.value)
        counts.skipped += 1
      }
    }

    action = if step is :tick(now) { receiver.tick(now) } else { continue }
    if action is :skip(skipped, _) {
      for each in skipped { expect waiting.swap_remove(each.value) }
      counts.skipped += skipped.size
    }

    if action is :play(played) | :skip(_, some(played)) {
      expect waiting.swap_remove(played.value)
      counts.played += 1
    }
  }

  strays = receiver.strays()
  expect receiver.counts()
    == Counts { ..counts, waiting: waiting.size - strays, skipped: counts.skipped + strays }
}

fn arrivals_of(step: WildStep) -> List<Packet<Int>> {
  match step {
    :receive(source, number, timestamp, marker, arrived) => [
      Packet { source, number, timestamp, marker, value: 0, arrived },
    ]
    :run(source, number, timestamp) => packets(0, 2).map(each => Packet {
      ..each,
      source,
      number: number +% each.number,
      timestamp: timestamp +% each.timestamp,
    })
    :tick(_) | :restart => []
  }
}

test "a long call loses nothing to a stray number, or to a sender that renumbers halfway" {
  sent = packets(0, 7499)
    + packets(7500, 14_999).map(each => Packet { ..each, number: each.number - 7500 })
  var wire = Wire(sent + [Packet { ..packet(588), number: 30_000, value: -1 }])
  wire.run_to(301s)

  // Each stream takes back its initial delay with two skips.
  expect wire.receiver.counts() == Counts { received: 15_001, played: 14_996, skipped: 5 }
  expect wire.receiver.strays() == 1 and wire.receiver.takeovers() == 1
}

// A stream whose trips have got longer for good, by a slower route or a clock that jumped back.

import playout { Buffer, Counts, Item, Settings }
import random { Rng }
import ../support/script { Arrival, Script, spurt }
import ../support/traffic { pick }

test "a cursor that moves now and then is seen again after its clock jumps back" {
  // Each move has 10 items, and is 15 seconds after the one before.
  var arrivals = spurt([0; 10])
  for move in 1..6 {
    items = spurt([0; 10], 10 * move, 15_000 * move)
    arrivals += items.map(each => Arrival { ..each, created: each.created - 600 })
  }

  var script = Script(arrivals)
  _ = script.ticks(4000)
  expect script.buffer.counts() == Counts { received: 60, played: 40, late: 20 }
}

test "a route that gets slower by just under the maximum costs about two seconds" {
  // Ticks come 3 ms after items are made, so an item that's 490 ms late would play 503 ms late.
  var script = Script(spurt([0; 100]) + spurt([490; 900], 100, 2000), Settings { min_delay: 60ms })
  script.now = 3
  _ = script.ticks(1100)
  expect script.buffer.counts() == Counts { received: 1000, played: 894, skipped: 106 }
}

test "a cursor whose route gets slower by just under the maximum loses only two moves" {
  // Items would play this far over the maximum, less the 1.5 ms that each silence allows for drift.
  (over, skipped) = each((3, 10), (9, 20))
  var arrivals = spurt([0; 10])
  for move in 1..6 { arrivals += spurt([490; 10], 10 * move, 15_000 * move) }
  var script = Script(arrivals)
  script.now = over
  _ = script.ticks(4000)
  expect script.buffer.counts() == Counts { received: 60, played: 60 - skipped, skipped }
}

test "earlier spikes don't make a cursor wait any longer after its clock jumps back" {
  spikes = each(0, 1, 2)
  jump = each(490, 499, 540, 600, 3_600_000)
  (period, most_lost) = each((5000, 25), (10_400, 25), (15_000, 50))
  var arrivals = List<Arrival>()
  for move in 0..2 {
    last_trip = if move < spikes { 200 } else { 0 }
    arrivals += spurt([0; 24] + [last_trip], 25 * move, 15_000 * move)
  }

  for move in 0..3 {
    items = spurt([0; 25], 50 + 25 * move, 30_000 + period * move)
    arrivals += items.map(each => Arrival { ..each, created: each.created - jump })
  }

  var script = Script(arrivals)
  script.now = 3
  while not script.is_over() { _ = script.tick() }
  expect script.buffer.counts().played >= arrivals.size - most_lost
}

test "an item that's lost just as a slower route moves into the baseline costs one tick" {
  arrivals = spurt([0; 100]) + spurt([200; 1400], 100, 2000)
  var script = Script(arrivals.filter(each => each.sequence != 1051))
  _ = script.ticks(1060)
  expect script.ticks(4) == "1050 ? 1052 1053"
  _ = script.ticks(500)
  expect script.buffer.counts() == Counts { received: 1499, played: 1499 }
}

data Packet { item: Item<Int>, arrived: Duration }

// Items in bursts of any length, whose trips get longer by `rise` for good, early on.
fn draw_packets(edit rng: Rng, settings: Settings, rise: Duration) -> List<Packet> {
  Settings { interval, spike_length, spike_spacing, .. } = settings
  burst = pick(edit rng, [1, 2, 5, 12, 150])
  pause = pick(edit rng, [interval, spike_length, spike_spacing]).round_up(interval)
  first_slow = 1 + rng.below(20)
  List.filled_by(150, sequence => {
    created = interval * sequence + pause * (sequence / burst)
    trip = if sequence < first_slow { 0s } else { rise }
    Packet { item: Item { sequence, created, value: 0 }, arrived: created + trip }
  })
}

// The most items that arrive with none playing, when ticks come steadily from `start`.
fn longest_silence(packets: [Packet], settings: Settings, start: Duration) -> Int {
  var buffer = Buffer<Int>.new(settings), now = start, silence = 0, longest = 0
  for packet in packets {
    while now < packet.arrived {
      if buffer.tick(now) is :play(_) | :skip(_, some(_)) { silence = 0 }
      now += settings.interval
    }

    buffer.receive(packet.item, packet.arrived)
    silence += 1
    longest = max(longest, silence)
  }

  longest
}

test "a stream that gets slower for good is soon heard again, whatever its pauses" (seed: Int) {
  var rng = random.new(seed)

  // With a short `memory`, the baseline would catch up by itself.
  settings = Settings { ..traffic.draw_settings(edit rng), memory: 500 }
  Settings { interval, max_delay, spike_threshold, spike_onset, spike_length, .. } = settings
  unit = interval / 4
  rise = each(
    max_delay + unit * pick(edit rng, [1, 2, 5, 40, 1000]),
    max_delay - unit * rng.below(5),
    unit * rng.below(max_delay / unit),
  )

  silence = longest_silence(draw_packets(edit rng, settings, rise), settings, unit * rng.below(4))

  // It may pass for two spikes, and then an item has to wait for its delay.
  in_spike = (spike_onset + spike_length) / interval + 1

  // Items within the maximum may also lose the first turns of a gap, and pass for jitter.
  turns = max(spike_threshold / interval, 1)
  extra = if rise <= max_delay {
    turns + (spike_length + spike_threshold) / interval + 1
  } else {
    0
  }

  expect silence <= 2 * in_spike + max_delay / interval + 1 + extra
}

// This goes by the time since an item was made, which no change of baseline can disguise.
test "a gap only adds to the real delay if the lasting delay calls for it" (seed: Int) {
  var rng = random.new(seed)
  settings = traffic.draw_settings(edit rng)
  unit = settings.interval / 4
  rise = unit * rng.below((settings.max_delay - settings.interval) / unit + 1)
  var buffer = Buffer<Int>.new(settings), now = unit * rng.below(4)
  var last_age = 0s, lasting_delay = buffer.lasting_delay()
  for packet in draw_packets(edit rng, settings, rise) {
    while now < packet.arrived {
      if buffer.tick(now) is :play(item) | :skip(_, some(item)) {
        expect now - item.created < max(last_age, rise + lasting_delay) + settings.interval
        last_age = now - item.created
      }

      lasting_delay = buffer.lasting_delay()
      now += settings.interval
    }

    if not rng.chance(0.2) { buffer.receive(packet.item, packet.arrived) }
    if rng.chance(0.1) { buffer.mark_pause(after: packet.item.sequence) }
  }
}

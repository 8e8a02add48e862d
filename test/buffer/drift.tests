// Sparse streams, whose clocks have time to drift apart between two items.

import playout { Buffer, Counts, Item, Settings }
import random
import ../support/arrivals { Arrival, spurt }
import ../support/player { Player }
import ../support/traffic { pick }

test "a long silence makes the recent trips slower, and one of a second doesn't" {
  (created, plays, delay) = each((599_980, 600_100ms, 60ms), (980, 1080ms, 100ms))
  var player = Player(spurt([0; 5]) + spurt([100], 5, created))
  player.run_to(plays - 20ms)
  expect player.ticks(1) == "5" and player.buffer.delay() == delay
}

// A burst each minute, whose odd items take longer. The receiver's clock gains parts in a million.
fn bursts(count: Size, size: Size, jitter: Duration, gain: Int) -> List<Arrival> {
  List.filled_by(count * size, n => {
    created = 1m * (n / size) + 20ms * (n % size)
    arrived = created + jitter * (n % size % 2)
    Arrival { sequence: n, created, arrived: arrived + arrived * gain / 1_000_000 }
  })
}

test "five items a minute lose no more to drift than they do with true clocks" {
  var player = Player(bursts(300, 5, jitter: 200ms, gain: 50))
  player.run_to_end()
  expect player.buffer.counts().late <= 6 and player.buffer.counts().skipped == 0
  expect player.longest_lasting_delay <= 210ms
}

test "a drift of 100 parts in a million costs a cursor nothing" {
  var player = Player(bursts(240, 25, jitter: 40ms, gain: 100))
  player.run_to_end()
  expect player.buffer.counts() == Counts { received: 6000, played: 6000 }
  expect player.longest_lasting_delay == 60ms
}

test "neither drift over silences nor one stall raises the lasting delay" (seed: Int) {
  var rng = random.new(seed)
  gain = each(100, rng.between(-100, 100))
  offset = pick(edit rng, [0s, -1000h, 500_000h])
  longest_pause = pick(edit rng, [1s, 1m, 1h])
  stalled_burst = each(none, some(rng.below(200)))

  // Any lateness over the minimum would show. That allows for the drift within all the bursts.
  settings = Settings { min_delay: 2ms, initial_lateness: 0s, target_loss: 0.0 }
  var buffer = Buffer<Int>.new(settings), sequence = 0, sent = 0s
  for burst in 0..200 {
    stalled_until = if burst == stalled_burst { sent + 1s } else { sent }
    for _ in 0..=rng.below(5) {
      time = max(sent, stalled_until)
      item = Item { sequence, created: offset + sent, value: 0 }
      buffer.receive(item, arrived: time + time * gain / 1_000_000)
      expect buffer.lasting_delay() == 2ms
      sequence += 1
      sent += 20ms
    }

    sent = max(sent, stalled_until) + 1001ms + 1us * rng.below(longest_pause.micros())
  }
}

fn item(sequence: Int, created: Duration) -> Item<Int> { Item { sequence, created, value: 0 } }

test "a silence has to be over a second, and its allowance is rounded down" {
  (silence, unseen) = each((1s, 0us), (1_000_001us, 100us), (1_009_999us, 100us), (1010ms, 101us))
  var buffer = Buffer<Int>.new()
  buffer.receive(item(0, 0s), 0s)
  _ = buffer.tick(60ms)

  // A copy doesn't break the silence.
  if each(false, true) { expect buffer.receive(item(0, 0s), 500ms) == :duplicate }
  buffer.receive(item(1, silence - 100ms), silence)
  expect buffer.tick(silence) is :play(_) and buffer.delay() == 100ms - unseen
}

test "a silence leaves alone the lateness that's been heard, and the items that are waiting" {
  var buffer =
    Buffer<Int>.new(Settings { max_delay: 1h, resolution: 50ms, initial_lateness: 200ms })
  buffer.receive(item(0, 0s), 0s)
  buffer.receive(item(1, 1000s - 100ms), 1000s)
  expect buffer.lasting_delay() == 200ms
  expect buffer.tick(1000s) is :play(_) and buffer.delay() == 1000s
}

test "a stall after a long silence is only a spike if it passes the threshold by what's seen" {
  (stall, is_spike, lasting_delay) = each((140, true, 0ms), (120, false, 40ms))
  trips = List.filled_by(30, n => some(max(stall - 20 * n, 0)))
  var player = Player(spurt([0; 100]) + spurt(trips, 100, 601_980))
  player.run_to(602_800ms)
  expect player.buffer.is_in_spike(602_800ms) == is_spike
  expect player.buffer.lasting_delay() == lasting_delay
}

test "a late item ends a silence" {
  (trip, late, delay) = each<(Int?, Int, Duration)>((599_460, 1, 60_058us), (none, 0, 60ms))
  var player = Player(spurt([0, 0, trip, 0, 0]) + spurt([100], 5, 599_980))
  player.run_to(600_080ms)
  expect player.buffer.counts().late == late
  expect player.ticks(1) == "5" and player.buffer.delay() == delay
}

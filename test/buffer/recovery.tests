// A stream whose trips have got longer for good, by a slower route or a clock that jumped back.

import playout { Counts, Settings }
import random { Rng }
import ../support/arrivals { Arrival, spurt }
import ../support/player { Player }
import ../support/traffic { pick }

test "a cursor that moves now and then is seen again after its clock jumps back" {
  // Each move has 10 items, and is 15 seconds after the one before.
  var arrivals = spurt([0; 10])
  for move in 1..6 {
    items = spurt([0; 10], 10 * move, 15_000 * move)
    arrivals += items.map(each => Arrival { ..each, created: each.created - 600ms })
  }

  var player = Player(arrivals)
  _ = player.ticks(4000)
  expect player.buffer.counts() == Counts { received: 60, played: 40, late: 20 }
}

test "a route that gets slower by just under the maximum costs about two seconds" {
  // Ticks come 3 ms after items are made, so an item that's 490 ms late would play 503 ms late.
  var player = Player(spurt([0; 100]) + spurt([490; 900], 100, 2000), Settings { min_delay: 60ms })
  player.now = 3ms
  _ = player.ticks(1100)
  expect player.buffer.counts() == Counts { received: 1000, played: 894, skipped: 106 }
}

test "a cursor whose route gets slower by just under the maximum loses only two moves" {
  // Items would play this far over the maximum, less the 1.5 ms that each silence allows for drift.
  (over, skipped) = each((3ms, 10), (9ms, 20))
  var arrivals = spurt([0; 10])
  for move in 1..6 { arrivals += spurt([490; 10], 10 * move, 15_000 * move) }
  var player = Player(arrivals)
  player.now = over
  _ = player.ticks(4000)
  expect player.buffer.counts() == Counts { received: 60, played: 60 - skipped, skipped }
}

test "earlier spikes don't make a cursor wait any longer after its clock jumps back" {
  spikes = each(0, 1, 2)
  jump = each(490ms, 499ms, 540ms, 600ms, 1h)
  (period, most_lost) = each((5000, 25), (10_400, 25), (15_000, 50))
  var arrivals = List<Arrival>()
  for move in 0..2 {
    last_trip = if move < spikes { 200 } else { 0 }
    arrivals += spurt([0; 24] + [last_trip], 25 * move, 15_000 * move)
  }

  for move in 0..3 {
    items = spurt([0; 25], 50 + 25 * move, 30_000 + period * move)
    arrivals += items.map(each => Arrival { ..each, created: each.created - jump })
  }

  var player = Player(arrivals)
  player.now = 3ms
  player.run_to_end()
  expect player.buffer.counts().played >= arrivals.size - most_lost
}

test "an item that's lost just as a slower route moves into the baseline costs one tick" {
  arrivals = spurt([0; 100]) + spurt([200; 1400], 100, 2000)
  var player = Player(arrivals.filter(each => each.sequence != 1051))
  _ = player.ticks(1060)
  expect player.ticks(4) == "1050 ? 1052 1053"
  _ = player.ticks(500)
  expect player.buffer.counts() == Counts { received: 1499, played: 1499 }
}

// Items in bursts of any length, whose trips get longer by `rise` for good, early on.
fn draw_arrivals(edit rng: Rng, settings: Settings, rise: Duration) -> List<Arrival> {
  Settings { interval, spike_length, spike_spacing, .. } = settings
  burst = pick(edit rng, [1, 2, 5, 12, 150])
  pause = pick(edit rng, [interval, spike_length, spike_spacing]).round_up(interval)
  first_slow = 1 + rng.below(20)
  List.filled_by(150, sequence => {
    created = interval * sequence + pause * (sequence / burst)
    trip = if sequence < first_slow { 0s } else { rise }
    Arrival { sequence, created, arrived: created + trip }
  })
}

// The most items that arrive with none playing.
fn most_unheard(edit player: Player) -> Int {
  var unheard = 0, most = 0
  while not player.is_over() {
    answer = player.make_next_call()
    if answer is :receipt(_) { unheard += 1 }
    if answer is :action(:play(_) | :skip(_, some(_))) { unheard = 0 }
    most = max(most, unheard)
  }

  most
}

test "a stream that gets slower for good is soon heard again, whatever its pauses" (seed: Int) {
  var rng = random.new(seed)

  // With a short `memory`, the baseline would catch up by itself.
  settings = Settings { ..traffic.draw_settings(edit rng), memory: 500 }
  Settings { interval, max_delay, spike_threshold, spike_onset, spike_length, .. } = settings
  unit = interval / 4
  rise = each(
    max_delay + unit * pick(edit rng, [1, 2, 5, 40, 1000]),
    max_delay - unit * rng.below(5),
    unit * rng.below(max_delay / unit),
  )

  var player = Player(draw_arrivals(edit rng, settings, rise), settings)
  player.now = unit * rng.below(4)

  // It may pass for two spikes, and then an item has to wait for its delay.
  in_spike = (spike_onset + spike_length) / interval + 1

  // Items within the maximum may also lose the first turns of a gap, and pass for jitter.
  turns = max(spike_threshold / interval, 1)
  extra = if rise <= max_delay {
    turns + (spike_length + spike_threshold) / interval + 1
  } else {
    0
  }

  expect most_unheard(edit player) <= 2 * in_spike + max_delay / interval + 1 + extra
}

// This goes by the time since an item was made, which no change of baseline can disguise.
test "a gap only adds to the real delay if the lasting delay calls for it" (seed: Int) {
  var rng = random.new(seed)
  settings = traffic.draw_settings(edit rng)
  unit = settings.interval / 4
  rise = unit * rng.below((settings.max_delay - settings.interval) / unit + 1)
  sent = draw_arrivals(edit rng, settings, rise)
  arrivals = sent.filter(_ => not rng.chance(0.2))
  var player = Player(arrivals, settings, marked: sent.filter(_ => rng.chance(0.1))), last_age = 0s
  player.now = unit * rng.below(4)
  while not player.is_over() {
    now = player.now
    lasting_delay = player.buffer.lasting_delay()
    if player.tick() is :play(item) | :skip(_, some(item)) {
      expect now - item.created < max(last_age, rise + lasting_delay) + settings.interval
      last_age = now - item.created
    }
  }
}

// Marks that have no pause behind them.

import playout { Settings }
import random
import ../support/arrivals { Arrival, spurt }
import ../support/player { Player }
import ../support/traffic { pick }

test "a stall's delay is taken back, though the sender marks every item or every second one" {
  step = each(1, 2)
  var arrivals = spurt([0; 1000])
  for at in 500..515 { arrivals[at].arrived = 10_300ms }
  marked = arrivals.filter(each => each.sequence % step == 0)
  var player = Player(arrivals, marked: marked), skips = List<Duration>()
  while not player.is_over() {
    now = player.now
    if player.tick() is :skip(_, _) { skips.push(now) }
    if now >= 16s { expect player.buffer.delay() == 20ms }
  }

  // The first two take back the initial delay. The rest begin `patience` after item 499 played.
  expect skips == [2900ms, 3100ms] + List.filled_by(14, n => 12s + 200ms * n)
}

test "marks with no pause never keep a delay too long, even with losses and uneven times" (
  seed: Int,
) {
  var rng = random.new(seed)
  settings = Settings { ..traffic.draw_settings(edit rng), initial_lateness: 0s, capacity: 1000 }
  Settings { interval, min_delay, max_delay, patience, correction_spacing, .. } = settings
  mark_step = pick(edit rng, [1, 2, 3])
  loss_step = pick(edit rng, [7, 10, 1000])
  wobble = pick(edit rng, [0s, interval / 4])
  ticks_at_once = pick(edit rng, [1, 2])

  // Every item is on time, so the lasting delay is the minimum, but the player starts late.
  start = rng.below(max_delay / interval)

  // Each skip takes back a tick, and a lost item can put one off by three.
  deadline = max_delay + patience + (correction_spacing + interval * 4) * (start + 1)
  too_long = min_delay + interval / 2 + interval * ticks_at_once + wobble
  sent = List.filled_by(400, sequence => {
    created = interval * sequence - wobble * rng.below(2)
    Arrival { sequence, created, arrived: created }
  })

  var player = Player(
    sent.filter(each => (each.sequence + 1) % loss_step != 0),
    settings,
    marked: sent.filter(each => each.sequence % mark_step == 0),
    steps: List.filled(ticks_at_once - 1, 0s) + [interval * ticks_at_once],
  )

  player.now = interval * start.round_up(ticks_at_once)
  while player.now < interval * 400 {
    now = player.now
    player.run_to(now)
    if now > deadline {
      expect player.buffer.delay() is some(delay) and delay < too_long
    }
  }
}

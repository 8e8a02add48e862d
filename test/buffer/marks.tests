// Marks that have no pause behind them.

import playout { Buffer, Item, Settings }
import random
import ../support/script { Script, spurt }
import ../support/traffic { pick }

test "a stall's delay is taken back, though the sender marks every item or every second one" {
  step = each(1, 2)
  var arrivals = spurt([0; 1000])
  for at in 500..515 { arrivals[at].arrived = 10_300 }
  var script = Script(arrivals), skips = List<Int>()
  while not script.is_over() {
    now = script.now
    for next in script.arrivals {
      if next.arrived > now { break }
      if next.sequence % step == 0 { script.buffer.mark_pause(after: next.sequence) }
    }

    if script.tick() is :skip(_, _) { skips.push(now) }
    if now >= 16_000 { expect script.buffer.delay() == 20ms }
  }

  // The first two take back the initial delay. The rest begin `patience` after item 499 played.
  expect skips == [2900, 3100] + List.filled_by(14, n => 12_000 + 200 * n)
}

test "marks with no pause never keep a delay too long, even with losses and uneven times" (
  seed: Int,
) {
  var rng = random.new(seed)
  settings = Settings { ..traffic.draw_settings(edit rng), initial_lateness: 0s, capacity: 1000 }
  Settings { interval, min_delay, max_delay, patience, correction_spacing, .. } = settings
  mark_step = pick(edit rng, [1, 2, 3])
  loss_step = pick(edit rng, [7, 10, 1000])
  wobble = pick(edit rng, [0s, interval / 4])
  ticks_at_once = pick(edit rng, [1, 2])

  // Every item is on time, so the lasting delay is the minimum, but the player starts late.
  start = rng.below(max_delay / interval)

  // Each skip takes back a tick, and a lost item can put one off by three.
  deadline = max_delay + patience + (correction_spacing + interval * 4) * (start + 1)
  too_long = min_delay + interval / 2 + interval * ticks_at_once + wobble
  var buffer = Buffer<Int>.new(settings)
  for sequence in 0..400 {
    now = interval * sequence
    created = now - wobble * rng.below(2)
    if (sequence + 1) % loss_step != 0 {
      buffer.receive(Item { sequence, created, value: 0 }, created)
    }

    if sequence % mark_step == 0 { buffer.mark_pause(after: sequence) }
    if sequence < start or sequence % ticks_at_once != 0 { continue }
    for _ in 0..ticks_at_once { _ = buffer.tick(now) }
    if now > deadline { expect buffer.delay() is some(delay) and delay < too_long }
  }
}

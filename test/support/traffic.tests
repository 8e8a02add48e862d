// Draws settings, and the calls that a user would make on a rough network.

import playout { Item, Settings }
import random { Rng }
import ./calls { Call, Timed }

// Every time is a few of one unit, so that ties with a limit are common. The limits are small
// enough for a few hundred items to reach them.
pub fn draw_settings(edit rng: Rng) -> Settings {
  unit = pick(edit rng, [3us, 1ms, 5ms, 8331us])
  interval = unit * 4
  min_delay = unit * pick(edit rng, [0, 0, 3, 10])
  Settings {
    interval,
    min_delay,
    max_delay: min_delay + unit * pick(edit rng, [4, 17, 40, 100]),
    initial_lateness: unit * pick(edit rng, [0, 5, 12, 200]),
    target_loss: pick(edit rng, [0.0, 0.001, 0.02, 0.1, 0.35, 0.9]),
    resolution: pick(edit rng, [unit / 3, unit, unit, unit * 3, unit * 7]),
    memory: pick(edit rng, [2, 3, 10, 10, 30, 500]),
    spike_threshold: unit * pick(edit rng, [0, 3, 12, 12, 30]),
    spike_onset: unit * pick(edit rng, [0, 6, 40]),
    spike_length: unit * pick(edit rng, [0, 12, 40]),
    spike_spacing: unit * pick(edit rng, [5, 60, 200]),
    patience: unit * pick(edit rng, [0, 12, 50]),
    correction_spacing: unit * pick(edit rng, [0, 8, 21]),
    capacity: pick(edit rng, [1, 4, 12, 1000, 1000, 1000]),
  }
}

pub fn pick<T: Copy>(edit rng: Rng, choices: [T]) -> T { choices[rng.below(choices.size)] }

// The chance of a restart before each call. A test runs once with none, and once with some.
pub fn restart_chance(edit rng: Rng, restarts: Bool) -> F64 {
  if restarts { pick(edit rng, [0.005, 0.02, 0.3]) } else { 0.0 }
}

// Items meet jitter, loss, copying, stalls and changes of route, and their clock jumps. The sender
// marks most of its pauses, not always in time. Some players miss ticks or tick unevenly.
pub fn draw_calls(edit rng: Rng, settings: Settings, can_go_back: Bool = true) -> List<Call> {
  calls = draw_arrivals(edit rng, settings, can_go_back)
  end = (calls.map(each => each.time).max() else 0s) + settings.max_delay + settings.interval
  in_order = (calls + draw_ticks(edit rng, settings, end)).sorted_by(each => each.time)
  in_order.map(each => each.call)
}

// The same calls, with the sender and the player both stopping now and then for a second or more.
// Meanwhile the clocks drift by a few units, which may be more or less than the silence allows for.
pub fn with_silences(edit rng: Rng, settings: Settings, calls: [Call]) -> List<Call> {
  unit = settings.interval / 4
  var stretched = List<Call>(), on_sender = 0s, on_player = 0s
  for call in calls {
    if rng.chance(0.01) {
      silence = pick(edit rng, [1s - unit * rng.below(5), 1s + unit * 10_000 * rng.below(30)])
      on_player += silence
      on_sender += silence - unit * rng.below(30)
    }

    stretched.push(match call {
      :receive(item, arrived) =>
        :receive(Item { ..item, created: item.created + on_sender }, arrived + on_player)
      :mark_pause(_) | :restart => call
      :tick(now) => :tick(now + on_player)
    })
  }

  stretched
}

// The same calls, with restarts among them if you ask for those.
pub fn with_restarts(edit rng: Rng, calls: [Call], restarts: Bool) -> List<Call> {
  chance = restart_chance(edit rng, restarts)
  var mixed = List<Call>()
  for call in calls {
    if rng.chance(chance) { mixed.push(:restart) }
    mixed.push(call)
  }

  mixed
}

fn draw_arrivals(edit rng: Rng, settings: Settings, can_go_back: Bool) -> List<Timed> {
  unit = settings.interval / 4
  far = 2 * (settings.max_delay / unit)
  trouble = pick(edit rng, [0.005, 0.02, 0.05])
  var calls = List<Timed>(), sent = 0s, route = 0s, stalled_until = 0s, jitter = 1
  var clock = pick(edit rng, [0s, -1000h, 500_000h])
  for sequence in 0..200 {
    if sequence == 0 or rng.chance(trouble) { jitter = pick(edit rng, [1, 4, 10, 25]) }
    if rng.chance(trouble) { route = unit * rng.below(far) }
    if rng.chance(trouble) { stalled_until = sent + unit * rng.below(far) }
    if rng.chance(trouble / 3.0) {
      clock += unit * rng.between(if can_go_back { -far } else { 0 }, far)
    }

    // Now and then an item has the creation time of the one before it.
    if can_go_back and rng.chance(trouble / 3.0) { clock -= settings.interval }
    item = Item { sequence, created: clock + sent, value: sequence }
    ends_phrase = rng.chance(trouble)
    for _ in 0..if rng.chance(3.0 * trouble) { rng.below(3) } else { 1 } {
      time = max(sent, stalled_until) + route + unit * rng.below(jitter)
      calls.push(Timed { time, call: :receive(item, time) })
    }

    if ends_phrase and rng.chance(0.7) {
      calls.push(Timed { time: sent + route + unit * rng.below(30), call: :mark_pause(sequence) })
    }

    sent += settings.interval + if ends_phrase { unit * rng.below(40) } else { 0s }
  }

  calls
}

fn draw_ticks(edit rng: Rng, settings: Settings, end: Duration) -> List<Timed> {
  unit = settings.interval / 4
  unevenness = pick(edit rng, [0.0, 0.0, 0.05, 0.5])
  var calls = List<Timed>(), time = unit * rng.below(4)
  while time <= end {
    calls.push(Timed { time, call: :tick(time) })
    time += if rng.chance(unevenness) { unit * rng.below(12) } else { settings.interval }
  }

  calls
}

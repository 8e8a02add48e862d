// What it means for a delay to meet the target loss, by a plain list of lateness with the newest
// last. Times are in microseconds. Only claims use this, and it shares no code with the histogram.

import ../config { ValidSettings }

pub spec data Heard { items: List<Int> }

// Each item fades the ones before it by a part in `memory`, and then adds its own weight.
pub spec fn total_weight(heard: [Int], memory: Int) -> Int {
  if heard.size == 0 or memory < 1 { return 0 }
  total_weight(heard[..heard.size - 1], memory) * (memory - 1) / memory + (1 << 24)
}

// The weight of the items that this delay would have lost.
pub spec fn lost_weight(heard: [Int], delay: Int, memory: Int) -> Int {
  if heard.size == 0 or memory < 1 { return 0 }
  lost_weight(heard[..heard.size - 1], delay, memory) * (memory - 1) / memory
    + if heard[heard.size - 1] > delay { 1 << 24 } else { 0 }
}

pub spec fn target_millionths(settings: ValidSettings) -> Int? {
  (settings.target_loss * 1e6).round().to_int(0, 1_000_000)
}

pub spec fn meets_target(heard: [Int], delay: Int, settings: ValidSettings) -> Bool {
  target_millionths(settings) is some(target)
    and lost_weight(heard, delay, settings.memory) * 1_000_000
      <= total_weight(heard, settings.memory) * target
}

// The delay is a step that meets the target, or else the maximum, and no shorter step meets it.
pub spec fn is_shortest(delay: Duration, heard: [Int], settings: ValidSettings) -> Bool {
  is_step = (delay - settings.min_delay).micros() % settings.resolution.micros() == 0
  (delay == settings.max_delay or (is_step and meets_target(heard, delay.micros(), settings)))
    and every steps: Size {
      shorter = delay_at(steps, settings)
      shorter >= delay.micros() or not meets_target(heard, shorter, settings)
    }
}

// The delay that's this many steps above the minimum.
pub spec fn delay_at(steps: Int, settings: ValidSettings) -> Int {
  settings.min_delay.micros() + steps * settings.resolution.micros()
}

// The same items, each cut to `most` and then made less late by `rise`.
pub spec fn lessened(heard: [Int], most: Int, rise: Int) -> [Int] {
  claim result.size == heard.size

  if heard.size == 0 { return [] }
  lessened(heard[..heard.size - 1], most, rise) + [max(min(heard[heard.size - 1], most) - rise, 0)]
}

pub proof fn lessening_moves_weights(heard: [Int], most: Int, rise: Int, delay: Int, memory: Int) {
  require delay >= 0
  claim lost_weight(lessened(heard, most, rise), delay, memory)
    == if delay + rise < most { lost_weight(heard, delay + rise, memory) } else { 0 }

  if heard.size > 0 {
    lessening_moves_weights(heard[..heard.size - 1], most, rise, delay, memory)
  }
}

// A histogram of lateness in which old items fade. It counts lateness in whole steps.

import ../config { max_memory }

// Weights are integers, so that every machine chooses the same delays.
const new_weight = 1 << 24
const million = 1_000_000

type Weight = Int where 0 <= it <= new_weight * max_memory
pub type Memory = Int where 1 <= it <= max_memory
pub type Millionths = Int where 0 <= it <= million

pub type Histogram {
  // later_than[n] is the weight of the items that a delay of n steps would have lost.
  pub readonly later_than: List<Weight>,
  pub readonly total: Weight,
  pub readonly memory: Memory,
  pub readonly target_loss: Millionths,
}
  claim every longer in 0..@later_than.size {
    every shorter in 0..longer { @later_than[longer] <= @later_than[shorter] }
  }

pub fn Histogram.new(steps: Size, memory: Memory, target_loss: Millionths) -> Histogram {
  Histogram { later_than: List.filled(steps, 0), total: 0, memory, target_loss }
}

// The shortest delay that meets the target loss, or the histogram's size if none does.
pub fn Histogram.steps_needed(self) -> Size {
  claim result <= @later_than.size
  claim if result < @later_than.size { @later_than[result] * 1_000_000 <= @total * @target_loss }
  claim every shorter in 0..result { @later_than[shorter] * 1_000_000 > @total * @target_loss }

  @later_than.find_where(lost => lost * million <= @total * @target_loss) else @later_than.size
}

// Fades the earlier items, and adds one that was this many steps late.
pub fn Histogram.record(edit self, steps: Int) {
  spec before = old self

  claim @later_than.size == before.later_than.size
  claim @memory == before.memory and @target_loss == before.target_loss
  claim @total == faded(before.total, @memory) + new_weight
  claim every delay, weight in before.later_than {
    @later_than[delay] == faded(weight, @memory) + new_weight * Int(steps > delay)
  }

  // An item never asks for a longer delay than its own lateness.
  claim @steps_needed() <= max(before.steps_needed(), steps)

  for delay in 0..@later_than.size {
    @later_than[delay] = faded(@later_than[delay], @memory)
      + if steps > delay { new_weight } else { 0 }
  }

  @total = faded(@total, @memory) + new_weight

  spec needed = max(before.steps_needed(), steps)

  // A delay that allows for the new item, and met the target before it, still does.
  prove if needed < @later_than.size { @later_than[needed] * million <= @total * @target_loss } by {
    // Fading shrinks the lost weight and the total alike.
    fading_keeps_share(before.later_than[needed], before.total, @memory, @target_loss)
  }
}

// Makes every item less late, because the baseline that they were measured from has risen.
pub fn Histogram.shift_down(edit self, steps: Int) {
  require steps >= 0
  claim @later_than.size == old @later_than.size and @steps_needed() <= (old self).steps_needed()
  claim identical(self, Histogram { ..old self, later_than: @later_than })
  claim every delay, weight in @later_than {
    weight == if delay + steps < @later_than.size { (old @later_than)[delay + steps] } else { 0 }
  }

  size = @later_than.size
  @later_than.remove_range(0, min(steps, size))
  @later_than.grow_to(size, 0)
}

// This rounds down, so that every item is forgotten in the end, even with a target loss of zero.
fn faded(weight: Weight, memory: Memory) -> Weight {
  claim result + new_weight <= new_weight * max_memory

  weight * (memory - 1) / memory
}

// Rounding takes less from the total than a new item adds to it.
proof fn fading_keeps_share(lost: Weight, total: Weight, memory: Memory, share: Millionths) {
  require lost * million <= total * share
  claim faded(lost, memory) * million <= (faded(total, memory) + new_weight) * share

  prove lost * (memory - 1) * million <= total * (memory - 1) * share
}

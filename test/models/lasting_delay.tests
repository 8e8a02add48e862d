// Holds the lasting delay to a list of every lateness that counts, in real times and shares.

import playout { Buffer, Item, Settings }
import random
import ../support/meter { Meter, Trip }
import ../support/traffic

// The lateness that's been heard since the last fresh start or restart.
type Record {
  settings: Settings,

  // These count, and the newest is last.
  learned: List<Duration>,

  // These may yet be a spike's onset, and these were in the last spike.
  suspects: List<Trip> = [],
  spike: List<Duration> = [],
}

fn Record.new(settings: Settings) -> Record {
  Record { settings, learned: [settings.initial_lateness] }
}

fn Record.add(edit self, trip: Trip, lasting_delay: Duration) {
  if trip.begins_spike {
    @spike = @suspects.map(suspect => suspect.lateness) + [trip.lateness]
    @suspects.clear()
    return
  }

  if trip.is_in_spike {
    if @spike.size < @settings.capacity { @spike.push(trip.lateness) }
    return
  }

  Settings { interval, max_delay, spike_threshold, spike_onset, capacity, .. } = @settings
  room = max(capacity, (spike_onset + max_delay + spike_threshold).round_up(interval) / interval)
  while @suspects.first() is some(oldest)
      and (oldest.arrived + spike_onset <= trip.arrived or @suspects.size == room) {
    @learned.push(@suspects.remove(0).lateness)
  }

  // A second outlier shows that the spike wasn't isolated.
  if trip.is_outlier { @learned += replace(edit @spike, []) }
  is_suspect = trip.lateness > lasting_delay and @settings.spike_onset > 0s
  if is_suspect { @suspects.push(trip) } else { @learned.push(trip.lateness) }
}

// The fastest recent trip has got this much slower, which makes every item less late.
fn Record.rebase(edit self, rise: Duration) {
  Settings { min_delay, max_delay, resolution, .. } = @settings
  last_step = min_delay + (max_delay - min_delay).round_up(resolution)
  if rise >= resolution {
    for edit lateness in @learned {
      lateness = min(lateness, last_step) - rise.round_down(resolution)
    }
  }

  for edit suspect in @suspects { suspect.lateness -= rise }
  for edit lateness in @spike { lateness -= rise }
}

// The weight of the items that a delay would lose, and of all of them. The newest weighs 1.
fn Record.weigh(self, delay: Duration) -> (F64, F64) {
  var lost = 0.0, total = 0.0, weight = 1.0
  for lateness in reverse @learned {
    total += weight
    if lateness > delay { lost += weight }
    weight *= 1.0 - 1.0 / F64(@settings.memory)
  }

  (lost, total)
}

fn Record.check(self, chosen: Duration) {
  Settings { min_delay, max_delay, resolution, target_loss, memory, .. } = @settings
  expect chosen == max_delay or (chosen - min_delay).round_down(resolution) == chosen - min_delay

  // The buffer's weights are whole numbers, and each fade may round one down by a part in 2^24.
  rounding = F64(min(@learned.size, memory)) / F64(1 << 24)
  if chosen < max_delay {
    (lost, total) = @weigh(chosen)
    expect lost - rounding <= target_loss * total
  }

  if chosen > min_delay {
    (lost, total) = @weigh(min_delay + (chosen - min_delay - 1us).round_down(resolution))
    expect lost > target_loss * (total - rounding)
  }
}

test "the lasting delay is the shortest that meets the target loss, with any settings" (seed: Int) {
  var rng = random.new(seed)
  settings = traffic.draw_settings(edit rng)
  var buffer = Buffer<Int>.new(settings), meter = Meter { settings }, record = Record(settings)
  var calls = traffic.draw_calls(edit rng, settings)
  if each(false, true) { calls = traffic.with_silences(edit rng, settings, calls) }
  for call in traffic.with_restarts(edit rng, calls, each(false, true)) {
    before = buffer.lasting_delay()
    match call {
      :receive(item, arrived) => if buffer.receive(item, arrived) is not :duplicate {
        trip = meter.measure(item.created, arrived, before)
        if meter.trips.size == 1 { record = Record(settings) }
        record.add(trip, before)
        fastest = meter.fastest_recent_trip() else panic("an item has just arrived")
        record.rebase(fastest - (trip.length - trip.lateness))
      }
      :mark_pause(after) => buffer.mark_pause(after)
      :tick(now) => meter.watch(buffer.tick(now))
      :restart => {
        buffer.restart()
        meter = Meter { settings }
        record = Record(settings)
      }
    }

    record.check(buffer.lasting_delay())
  }
}

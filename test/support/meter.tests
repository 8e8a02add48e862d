// A slow model of how lateness is measured, from the words of README.md and NOTES.md. It keeps a
// list of every trip, and shares no code with the buffer.

import playout { Action, Settings }

pub data Trip {
  // Each long silence since it came has added to this.
  length: Duration,
  arrived: Duration,
  lateness: Duration,
  is_playable: Bool,

  // The lasting delay as it came, and whether it was later than that by more than the threshold.
  lasting_delay: Duration,
  is_outlier: Bool,
  begins_spike: Bool,
  is_in_spike: Bool,

  // Which block of `memory` items it came in.
  block: Int,
}

// It holds each trip since the last fresh start, but for those of duplicates.
pub data Meter { settings: Settings, trips: List<Trip> = [], is_expiring: Bool = false }

pub fn Meter.watch(edit self, action: Action<Int>) {
  match action {
    :play(_) | :skip(_, some(_)) => @is_expiring = false
    :skip(_, none) => @is_expiring = true
    :stretch | :cover(_) => {}
  }
}

// The lasting delay is the buffer's, from just before this item.
pub fn Meter.measure(
  edit self,
  created: Duration,
  arrived: Duration,
  lasting_delay: Duration,
) -> Trip {
  if @trips.last() is some(previous) and arrived > previous.arrived + 1s {
    slower_by = 1us * ((arrived - previous.arrived).micros() / 10_000)
    for edit earlier in @trips { earlier.length += slower_by }
  }

  var trip = @judge(arrived - created, arrived, lasting_delay)
  if @starts_afresh(trip) {
    @trips.clear()
    trip = @judge(arrived - created, arrived, lasting_delay)
  }

  @trips.push(trip)
  trip
}

// The fastest trip in the block that the next item joins, and in the block before.
pub fn Meter.fastest_recent_trip(self) -> Duration? {
  block = @block()
  @trips.filter(trip => trip.block >= block - 1).map(trip => trip.length).min()
}

pub fn Meter.is_in_spike(self, now: Duration) -> Bool {
  @trips.any(trip => trip.begins_spike and now - trip.arrived <= @settings.spike_length)
}

fn Meter.is_calm(self, now: Duration) -> Bool {
  @trips.all(trip => not trip.is_outlier or now > trip.arrived + @settings.spike_spacing)
}

// Two spikes have begun since the last calm run, or since measuring began.
fn Meter.has_had_two_spikes(self) -> Bool {
  var spikes = 0, run = 0
  for trip in reverse @trips {
    run = if trip.is_outlier { 0 } else { run + 1 }
    if run == @settings.spike_spacing / @settings.interval { break }
    if trip.begins_spike { spikes += 1 }
  }

  spikes >= 2
}

fn Meter.block(self) -> Int {
  @trips.count(trip => not trip.is_in_spike) / @settings.memory
}

fn Meter.judge(self, length: Duration, arrived: Duration, lasting_delay: Duration) -> Trip {
  lateness = max(length - (@fastest_recent_trip() else length), 0s)
  is_outlier = lateness > lasting_delay + @settings.spike_threshold
  begins_spike =
    is_outlier and @is_calm(arrived) and not @is_in_spike(arrived) and not @has_had_two_spikes()
  is_in_spike = begins_spike or @is_in_spike(arrived)
  wait = if @is_expiring { @settings.interval } else { 0s }
  is_playable = lateness + wait <= @settings.max_delay
  Trip {
    length,
    arrived,
    lateness,
    is_playable,
    lasting_delay,
    is_outlier,
    begins_spike,
    is_in_spike,
    block: @block(),
  }
}

// Every item has been unplayable for longer than a spike lasts, and this one can't be part of
// their first or second spike.
fn Meter.starts_afresh(self, next: Trip) -> Bool {
  if next.is_playable or @is_in_spike(next.arrived) { return false }
  last_playable = @trips.find_last_where(trip => trip.is_playable) else -1
  run = @trips[last_playable + 1..]
  deadline = (run.first() else next).arrived + @settings.spike_length
  if next.arrived <= deadline { return false }

  spikes = Int(run[0].is_in_spike) + run[1..].count(trip => trip.begins_spike)
  is_or_was_outlier = next.is_outlier
    or (spikes == 0
      and run[0].is_outlier
      and next.lateness > run[0].lasting_delay + @settings.spike_threshold)
  if is_or_was_outlier and @has_had_two_spikes() { return true }

  last_in_spike = run.find_last_where(trip => trip.is_in_spike) else -1
  first = run[last_in_spike + 1..].first_where(trip => trip.arrived > deadline) else next
  if not next.is_outlier and next.lateness <= @settings.max_delay {
    grace = @settings.spike_length + @settings.spike_threshold
    if next.arrived <= first.arrived + grace { return false }
  }

  if spikes >= 2 or not @is_calm(next.arrived) { return true }
  not next.is_outlier and first.arrived + @settings.spike_onset <= next.arrived
}

// Decides what each tick does. It sees the items' numbers and times, but not their values.

part claims/pacer

import sorted { SortedMap }
import ./config { ValidSettings }

// An item, with the delay that it has at some tick.
pub data Timing {
  sequence: Int,
  created: Duration,
  delay: Duration,

  // The trip that the delay counts from.
  fastest_trip: Duration,
}

// How many numbers after this item another one comes.
pub fn Timing.turns_until(self, sequence: Int) -> i128 { i128(sequence) - @sequence }

// What a tick has to go on, which includes the first two items that are waiting.
pub data Outlook {
  now: Duration,
  first: Timing?,
  second: Timing?,
  lasting_delay: Duration,
  is_in_spike: Bool,
}

// Why there's nothing to play. The time before the first item is a pause too.
pub type Gap = pause | missing

// A skip leaves out the first item, and plays the second.
pub type Choice = play | stretch | skip | cover(Gap)

pub type Pacer {
  pub readonly last_played: Timing? = none,

  // The ticks that have been covered since then.
  pub readonly covered: Int = 0,

  // The sequence numbers that a pause follows, from the last one played onward.
  pauses: SortedMap<Int, ()>,

  // Until this time, only the bounds can make a tick stretch or skip.
  next_correction: Duration? = none,

  // Whether a mark has turned out to have no gap behind it, since patience was last renewed.
  has_had_empty_mark: Bool = false,
}
  claim @pauses.is_valid() and @covered >= 0

pub fn Pacer.new() -> Pacer { Pacer { pauses: SortedMap.new() } }

pub fn Pacer.mark_pause(edit self, after: Int, settings: ValidSettings) {
  claim identical(self, Pacer { ..old self, pauses: @pauses })

  if @last_played is some(last) and after < last.sequence { return }
  _ = @pauses.put(after, ())
  if @pauses.size > settings.capacity { _ = @pauses.pop_last() }
}

// Chooses what a tick does, and takes it as done.
pub fn Pacer.tick(edit self, outlook: Outlook, settings: ValidSettings) -> Choice {
  proved require if @last_played is some(last) {
    (if outlook.first is some(first) { first.sequence > last.sequence })
      and (if outlook.second is some(second) { second.sequence > last.sequence })
  }

  spec before = old self

  // Whatever it chooses, the delay is within its bounds, and playing never gets stuck.
  claim keeps_bounds(result, outlook, settings)
  claim if result is :stretch | :cover(_) { before.may_hold_back(outlook, settings) }

  // When it makes each choice.
  claim (result is :stretch) == before.is_stretch_due(outlook, settings)
  claim (result is :skip) == before.is_skip_due(outlook, settings)
  claim before.only_breaks_flow_at_mark(result, outlook, settings)

  // What it keeps for later ticks.
  claim @has_noted_turn(before, result, outlook)
  claim @has_kept_patience(before, result, outlook, settings)
  claim @has_noted_empty_mark(before, result, outlook, settings)

  choice = @choose(outlook, settings)
  if choice is :cover(_) { @covered += 1 }
  if choice is :stretch | :skip {
    @put_off_correction(outlook.now + settings.correction_spacing)
  }

  if outlook.played_by(choice) is some(played) { @note_played(played, choice, outlook, settings) }
  choice
}

pub fn Outlook.played_by(self, choice: Choice) -> Timing? {
  match choice {
    :play => @first
    :skip => @second
    :stretch | :cover(_) => none
  }
}

fn Pacer.note_played(
  edit self,
  played: Timing,
  choice: Choice,
  outlook: Outlook,
  settings: ValidSettings,
) {
  follows_pause = if @last_played is some(last) {
    is_marked = @has_mark_before(played.sequence)
    is_unbroken = choice is :skip or last.turns_until(played.sequence) == 1
    if is_marked and is_unbroken { @has_had_empty_mark = true }

    // The numbers may run on through a marked pause. But if the sender also marks where there's no
    // gap, each lost item would pass for one, and put off the skips again.
    is_pause = times_show_pause(last, played.sequence, played.created, settings)
      or (is_marked and not @has_had_empty_mark)

    // A pause with no length can't shorten the delay, so it's no reason to wait for another.
    is_pause and pause_length(last, played, settings) >= settings.interval
  } else {
    true
  }

  if follows_pause or fit(played, outlook, settings) is :right {
    @put_off_correction(outlook.now + settings.patience)
    @has_had_empty_mark = false
  }

  @last_played = played
  @covered = 0
  @pauses.remove_range(Int.min_value(), played.sequence)
}

fn Pacer.put_off_correction(edit self, until: Duration) {
  @next_correction = max(@next_correction else until, until)
}

fn Pacer.choose(self, outlook: Outlook, settings: ValidSettings) -> Choice {
  first = outlook.first else return :cover(@gap(none, settings))
  if not @flows_into(first, settings) {
    due = within_reach(@resuming_delay(first, outlook, settings), settings)
    return if first.delay >= due { :play } else { :cover(@gap(first, settings)) }
  }

  // A mark with no pause behind it only interrupts the flow to let the delay grow.
  how_it_fits = fit(first, outlook, settings)
  if how_it_fits is :short and @has_mark_before(first.sequence) { return :cover(:pause) }
  if first.delay < settings.min_delay { return :stretch }
  if @is_patient(outlook.now) { return :play }
  match how_it_fits {
    :short => :stretch
    :right => :play
    :long => if can_skip(first, outlook, settings) { :skip } else { :play }
  }
}

pub fn Pacer.is_patient(self, now: Duration) -> Bool {
  @next_correction is some(time) and now < time
}

// The delay that the first item after a gap waits for.
fn Pacer.resuming_delay(
  self,
  first: Timing,
  outlook: Outlook,
  settings: ValidSettings,
) -> Duration {
  last = @last_played else return outlook.lasting_delay

  // If the baseline has risen between the two items, that much of the last one's delay is in it.
  // A rise that's too big for that delay to have held or grown to is a fresh start, and takes none.
  rise = first.fastest_trip - last.fastest_trip
  is_in_delay = 0s < rise <= max(last.delay, settings.max_delay - settings.interval)
  kept = if is_in_delay { last.delay - rise } else { last.delay }
  if @has_pause(last, first.sequence, first.created, settings) {
    // A pause keeps half its length, so that phrases don't run together. It can always give up one
    // tick, or waiting for the next tick would add to the delay at every short pause.
    spare = max(pause_length(last, first, settings) / 2, settings.interval)
    return max(outlook.lasting_delay, kept - spare)
  }

  // Missing items leave the delay as it was, to the nearest tick, unless it can't wait for a pause.
  is_urgent = outlook.lasting_delay - kept > settings.interval
  if @is_patient(outlook.now) and not is_urgent {
    kept - settings.interval / 2
  } else {
    outlook.lasting_delay
  }
}

// A skip only helps if the next item can take the tick, with less delay. Before a pause, it would
// be a waste, and in a spike, the delay may yet be needed.
fn can_skip(first: Timing, outlook: Outlook, settings: ValidSettings) -> Bool {
  if outlook.is_in_spike { return false }
  second = outlook.second else return false
  are_adjacent(first, second, settings)
    and second.delay < first.delay
    and fit(second, outlook, settings) is not :short
}

fn Pacer.flows_into(self, next: Timing, settings: ValidSettings) -> Bool {
  @covered == 0 and @last_played is some(last) and are_adjacent(last, next, settings)
}

// A mark alone doesn't keep two items apart.
fn are_adjacent(from: Timing, to: Timing, settings: ValidSettings) -> Bool {
  from.turns_until(to.sequence) == 1
    and not times_show_pause(from, to.sequence, to.created, settings)
}

// Whether there's a pause between the last item played and a later one. Marks can be lost, so the
// creation times count as well.
pub fn Pacer.has_pause(
  self,
  last: Timing,
  sequence: Int,
  created: Duration,
  settings: ValidSettings,
) -> Bool {
  @has_mark_before(sequence) or times_show_pause(last, sequence, created, settings)
}

fn Pacer.has_mark_before(self, sequence: Int) -> Bool {
  @pauses.first() is some(mark) and mark.key < sequence
}

fn times_show_pause(
  from: Timing,
  sequence: Int,
  created: Duration,
  settings: ValidSettings,
) -> Bool {
  (created - from.created) / settings.interval > from.turns_until(sequence)
}

// A pause begins once each missing item before it has had a tick.
fn Pacer.gap(self, next: Timing?, settings: ValidSettings) -> Gap {
  last = @last_played else return :pause
  if @pauses.first() is some(mark) and last.turns_until(mark.key) <= @covered { return :pause }

  first = next else return :missing
  missing = last.turns_until(first.sequence) - 1
  if missing <= @covered and times_show_pause(last, first.sequence, first.created, settings) {
    :pause
  } else {
    :missing
  }
}

// How an item's delay compares with the one that's wanted.
type Fit = short | right | long

fn fit(item: Timing, outlook: Outlook, settings: ValidSettings) -> Fit {
  due = within_reach(outlook.lasting_delay, settings)
  if item.delay < due { return :short }

  // The spare half interval keeps a small rise in the lasting delay from undoing a skip.
  if item.delay - due >= settings.interval + settings.interval / 2 { :long } else { :right }
}

// An item plays up to an interval after it's due, and has to be within the bounds even then.
fn within_reach(delay: Duration, settings: ValidSettings) -> Duration {
  delay.clamp(settings.min_delay, settings.max_delay - settings.interval)
}

// The time from the end of one item to the start of another, as they were made.
fn pause_length(from: Timing, to: Timing, settings: ValidSettings) -> Duration {
  to.created - from.created - settings.interval
}

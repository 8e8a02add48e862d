// Decides what each tick does. It sees the items' numbers and times, but not their values.

import sorted { SortedMap }
import ./config { ValidSettings }

// An item, with the delay that it has at some tick.
pub data Timing { sequence: Int, created: Duration, delay: Duration }

// What a tick has to go on.
pub data Outlook { first: Timing?, lasting_delay: Duration }

// Why there's nothing to play. The time before the first item is a pause too.
pub type Gap = pause | missing

pub type Choice = play | stretch | cover(Gap)

pub type Pacer {
  pub readonly last_played: Timing? = none,

  // The ticks that have been covered since then.
  covered: Int = 0,

  // The sequence numbers that a pause follows, from the last one played onward.
  pauses: SortedMap<Int, ()>,
}

pub fn Pacer.new() -> Pacer { Pacer { pauses: SortedMap.new() } }

pub fn Pacer.mark_pause(edit self, after: Int, settings: ValidSettings) {
  if @last_played is some(last) and after < last.sequence { return }
  _ = @pauses.put(after, ())
  if @pauses.size > settings.capacity { _ = @pauses.pop_last() }
}

// Chooses what a tick does, and takes it as done.
pub fn Pacer.tick(edit self, outlook: Outlook, settings: ValidSettings) -> Choice {
  choice = @choose(outlook, settings)
  match choice {
    :play => @note_played(outlook.first else panic("only an item can be played"))
    :stretch => {}
    :cover(_) => @covered += 1
  }

  choice
}

fn Pacer.note_played(edit self, played: Timing) {
  @last_played = played
  @covered = 0
  @pauses.remove_range(Int.min_value(), played.sequence)
}

fn Pacer.choose(self, outlook: Outlook, settings: ValidSettings) -> Choice {
  first = outlook.first else return :cover(@gap(none, settings))

  // Once the flow is broken, changing the delay costs nothing more.
  if not @flows_into(first, settings) {
    return if first.delay >= aim(outlook, settings) { :play } else { :cover(@gap(first, settings)) }
  }

  if first.delay < settings.min_delay { :stretch } else { :play }
}

fn Pacer.flows_into(self, next: Timing, settings: ValidSettings) -> Bool {
  @covered == 0 and @last_played is some(last) and @are_adjacent(last, next, settings)
}

fn Pacer.are_adjacent(self, from: Timing, to: Timing, settings: ValidSettings) -> Bool {
  distance(from.sequence, to.sequence) == 1 and not @has_pause(from, to, settings)
}

// Whether any pause lies ahead of `to`. Marks can be lost, so the creation times count as well.
fn Pacer.has_pause(self, from: Timing, to: Timing, settings: ValidSettings) -> Bool {
  (@pauses.first() is some(mark) and mark.key < to.sequence) or times_show_pause(from, to, settings)
}

fn times_show_pause(from: Timing, to: Timing, settings: ValidSettings) -> Bool {
  (to.created - from.created) / settings.interval > distance(from.sequence, to.sequence)
}

// A pause begins once each missing item before it has had a tick.
fn Pacer.gap(self, next: Timing?, settings: ValidSettings) -> Gap {
  last = @last_played else return :pause
  if @pauses.first() is some(mark) and distance(last.sequence, mark.key) <= @covered {
    return :pause
  }

  first = next else return :missing
  missing = distance(last.sequence, first.sequence) - 1
  if missing <= @covered and times_show_pause(last, first, settings) { :pause } else { :missing }
}

// Whether a tick has already covered for an item that's just arriving, with this much lateness.
pub fn Pacer.has_passed(self, arrival: Timing, settings: ValidSettings) -> Bool {
  last = @last_played else return false
  @covered > 0 and arrival.delay > last.delay and not @has_pause(last, arrival, settings)
}

// The delay at which an item is due. It plays on the next tick, which can be up to an interval
// later, and has to be within the maximum even then.
fn aim(outlook: Outlook, settings: ValidSettings) -> Duration {
  min(outlook.lasting_delay, settings.max_delay - settings.interval)
}

fn distance(from: Int, to: Int) -> i128 { i128(to) - from }

// Decides what each tick does. It sees the items' numbers and times, but not their values.

import ./config { ValidSettings }

// An item, with the delay that it has at some tick.
pub data Timing { sequence: Int, created: Duration, delay: Duration }

// What a tick has to go on.
pub data Outlook { first: Timing?, lasting_delay: Duration }

pub type Choice = play | stretch | cover

pub type Pacer {
  pub readonly last_played: Timing? = none,

  // The ticks that have been covered since then.
  covered: Int = 0,
}

pub fn Pacer.new() -> Pacer { Pacer {} }

// Chooses what a tick does, and takes it as done.
pub fn Pacer.tick(edit self, outlook: Outlook, settings: ValidSettings) -> Choice {
  choice = @choose(outlook, settings)
  match choice {
    :play => {
      @last_played = outlook.first
      @covered = 0
    }
    :stretch => {}
    :cover => @covered += 1
  }

  choice
}

fn Pacer.choose(self, outlook: Outlook, settings: ValidSettings) -> Choice {
  first = outlook.first else return :cover

  // Once the flow is broken, changing the delay costs nothing more.
  if not @flows_into(first) {
    return if first.delay >= aim(outlook, settings) { :play } else { :cover }
  }

  if first.delay < settings.min_delay { :stretch } else { :play }
}

fn Pacer.flows_into(self, next: Timing) -> Bool {
  @covered == 0 and @last_played is some(last) and distance(last.sequence, next.sequence) == 1
}

// Whether a tick has already covered for an item that's just arriving, with this much lateness.
pub fn Pacer.has_passed(self, arrival: Timing) -> Bool {
  @covered > 0 and @last_played is some(last) and arrival.delay > last.delay
}

// The delay at which an item is due. It plays on the next tick, which can be up to an interval
// later, and has to be within the maximum even then.
fn aim(outlook: Outlook, settings: ValidSettings) -> Duration {
  min(outlook.lasting_delay, settings.max_delay - settings.interval)
}

fn distance(from: Int, to: Int) -> i128 { i128(to) - from }

// Feeds arrivals and ticks to a buffer. What arrives at a tick's time is passed in before that
// tick.

import playout { Action, Buffer, Settings }
import ./arrivals { Arrival }
import ./calls { Answer, Call, Timed }

pub data Player {
  buffer: Buffer<Int>,

  // The arrivals and marks that are still to come, in order.
  pending: Deque<Timed>,

  // When the next tick is. Set this to move the ticks.
  now: Duration = 0s,

  // The times between ticks, which are taken in turn.
  steps: Deque<Duration>,
  longest_lasting_delay: Duration,
}

// A pause is marked after each item in `marked`, at its time of arrival, even if it's not among the
// arrivals. With no `steps`, the ticks are an interval apart.
pub fn Player.new(
  arrivals: [Arrival],
  settings: Settings = Settings {},
  marked: [Arrival] = [],
  steps: [Duration] = [],
) -> Player {
  buffer = Buffer<Int>.new(settings)
  items =
    arrivals.map(each => Timed { time: each.arrived, call: :receive(each.item(), each.arrived) })
  marks = marked.map(each => Timed { time: each.arrived, call: :mark_pause(each.sequence) })
  Player {
    longest_lasting_delay: buffer.lasting_delay(),
    buffer,
    pending: Deque.of((items + marks).sorted_by(each => each.time)),
    steps: if steps.is_empty() { Deque.of([settings.interval]) } else { Deque.of(steps) },
  }
}

// Moves on to the next call, and leaves it for you to make.
pub fn Player.next_call(edit self) -> Call {
  if @pending.first() is some(next) and next.time <= @now { return @pending.remove(0).call }
  now = @now
  step = @steps.remove(0)
  @steps.push_back(step)
  @now += step
  :tick(now)
}

pub fn Player.make_next_call(edit self) -> Answer {
  answer = @next_call().make(edit @buffer)
  if answer is :receipt(_) {
    @longest_lasting_delay = max(@longest_lasting_delay, @buffer.lasting_delay())
  }

  answer
}

// Makes every call up to the next tick, and that tick.
pub fn Player.tick(edit self) -> Action<Int> {
  loop {
    if @make_next_call() is :action(action) { return action }
  }
}

// Makes every call up to this time, which may be between two ticks.
pub fn Player.run_to(edit self, time: Duration) {
  while min(@now, @pending.first()?.time else @now) <= time { _ = @make_next_call() }
}

pub fn Player.run_to_end(edit self) {
  while not @is_over() { _ = @make_next_call() }
}

pub fn Player.is_over(self) -> Bool { @pending.is_empty() and @buffer.counts().waiting == 0 }

// A word for each tick: "7" plays, "~" stretches, "[5, 6]7" skips, "?" covers for a missing item
// and "." covers a pause.
pub fn Player.ticks(edit self, count: Size) -> Text {
  List.filled_by(count, _ => word(@tick())).join(" ")
}

fn word(action: Action<Int>) -> Text {
  match action {
    :play(item) => "{item.value}"
    :stretch => "~"
    :skip(items, some(next)) => "{items.map(item => item.value)}{next.value}"
    :skip(items, none) => "{items.map(item => item.value)}?"
    :cover(:missing) => "?"
    :cover(:pause) => "."
  }
}

// The rules in NOTES.md, as a user could check them, on generated calls.

import playout { Buffer, Counts, Item, Settings }
import random
import ../support/arrivals { Arrival }
import ../support/calls { Call }
import ../support/player { Player }
import ../support/traffic

// A user who keeps their own books, from nothing but the buffer's answers.
type Auditor {
  buffer: Buffer<Int>,
  counts: Counts = Counts {},

  // When each waiting item arrived.
  waiting: Map<Int, Duration> = Map(),
  gone: List<Int> = [],
  handed_back: List<Int> = [],
}

fn Auditor.receive(edit self, sequence: Int, created: Duration, now: Duration) {
  @counts.received += 1
  match @buffer.receive(Item { sequence, created, value: sequence }, now) {
    :waiting => @waiting[sequence] = now
    :late => @counts.late += 1
    :skipped => @counts.skipped += 1
    :duplicate => @counts.duplicate += 1
  }

  @check()
}

fn Auditor.tick(edit self, now: Duration) {
  action = @buffer.tick(now)
  if action is :skip(items, _) {
    expect not items.is_empty()
    for item in items { _ = @cross_off(item) }
    @counts.skipped += items.size
  }

  if action is :play(item) | :skip(_, some(item)) {
    arrived = @cross_off(item)
    expect now - arrived <= @buffer.settings().max_delay
    @counts.played += 1
  }

  @check()
}

fn Auditor.restart(edit self) {
  delay = @buffer.delay()
  items = @buffer.restart()
  expect items.map(item => item.value) == @waiting.keys().sorted() and @buffer.delay() == delay
  for item in items {
    expect not @gone.has(item.sequence) and not @handed_back.has(item.sequence)
    @handed_back.push(item.sequence)
  }

  @counts.skipped += items.size
  @waiting.clear()
  @check()
}

fn Auditor.cross_off(edit self, item: Item<Int>) -> Duration {
  expect item.value == item.sequence and @gone.all(earlier => earlier < item.sequence)
  expect not @handed_back.has(item.sequence)
  @gone.push(item.sequence)
  @waiting.swap_remove(item.sequence) else panic("an item left that wasn't waiting")
}

fn Auditor.check(self) {
  settings = @buffer.settings()
  expect @buffer.counts() == Counts { ..@counts, waiting: @waiting.size }
  expect settings.min_delay <= @buffer.lasting_delay() <= settings.max_delay
  if @buffer.delay() is some(delay) { expect settings.min_delay <= delay <= settings.max_delay }
}

// These are small enough for a short list of calls to reach every limit.
const tight = Settings {
  min_delay: 15ms,
  max_delay: 90ms,
  memory: 3,
  spike_threshold: 20ms,
  spike_onset: 30ms,
  spike_length: 50ms,
  spike_spacing: 100ms,
  patience: 0s,
  correction_spacing: 0s,
  capacity: 4,
}

type Small = Int where 0 <= it <= 15
type Step = receive(Small) | mark_pause(Small) | wait(Small) | tick | restart

test "the rules hold for any calls, and steady ticks then empty the buffer" (steps: List<Step>) {
  var auditor = Auditor { buffer: Buffer.new(each(Settings {}, tight)) }, now = 0s
  restarts = each(false, true)
  for step in steps {
    match step {
      :receive(sequence) => auditor.receive(sequence, 20ms * sequence, now)
      :mark_pause(after) => auditor.buffer.mark_pause(after)
      :wait(time) => now += 7ms * time
      :restart => if restarts { auditor.restart() }
      :tick => {
        auditor.tick(now)
        now += 20ms
      }
    }
  }

  for tick in 0..auditor.buffer.settings().max_delay / 20ms + auditor.waiting.size {
    auditor.tick(now + 20ms * tick)
  }

  expect auditor.waiting.is_empty()
}

test "the rules hold on a rough network, with any settings" (seed: Int) {
  var rng = random.new(seed)
  settings = traffic.draw_settings(edit rng)
  var auditor = Auditor { buffer: Buffer.new(settings) }
  calls = traffic.draw_calls(edit rng, settings)
  for call in traffic.with_restarts(edit rng, calls, each(false, true)) {
    match call {
      :receive(item, arrived) => auditor.receive(item.sequence, item.created, arrived)
      :mark_pause(after) => auditor.buffer.mark_pause(after)
      :tick(now) => auditor.tick(now)
      :restart => auditor.restart()
    }
  }
}

fn renumbered(call: Call, higher_by: Int) -> Call {
  match call {
    :receive(item, arrived) =>
      :receive(Item { ..item, sequence: item.sequence + higher_by }, arrived)
    :mark_pause(after) => :mark_pause(after + higher_by)
    :tick(_) | :restart => call
  }
}

test "after a restart, a buffer does just what a new one does with higher numbers" (seed: Int) {
  var rng = random.new(seed)
  settings = traffic.draw_settings(edit rng)
  var used = Buffer<Int>.new(settings), fresh = copy used
  earlier = traffic.draw_calls(edit rng, settings)
  for call in earlier[..rng.below(earlier.size)] {
    is_mark_ahead = call is :mark_pause(_) and rng.chance(0.5)
    _ = renumbered(call, if is_mark_ahead { 1000 } else { 0 }).make(edit used)
  }

  delay = used.delay()
  used.restart()
  for call in traffic.draw_calls(edit rng, settings) {
    higher = renumbered(call, 1000)
    expect higher.make(edit used) == higher.make(edit fresh)
    if call is :tick(now) { expect used.is_in_spike(now) == fresh.is_in_spike(now) }
    expect used.lasting_delay() == fresh.lasting_delay()
    expect used.delay() == (fresh.delay() else delay)
  }
}

type WildStep = receive(Int, Duration, Duration) | mark_pause(Int) | tick(Duration) | restart

test "the rules hold for any numbers and times, even ones that go backward" (
  steps: List<WildStep>,
) {
  var auditor = Auditor { buffer: Buffer.new(each(Settings {}, tight)) }
  restarts = each(false, true)
  for step in steps {
    match step {
      :restart => if restarts { auditor.restart() }
      :receive(sequence, created, arrived) => auditor.receive(sequence, created, arrived)
      :mark_pause(after) => auditor.buffer.mark_pause(after)
      :tick(now) => auditor.tick(now)
    }
  }
}

type Height = Int where 61 <= it <= 100_000
type Extra = Int where 0 <= it <= 100_000

test "a spike of any shape leaves the lasting delay alone" (peak: Height, rest: [Extra; 8]) {
  arrivals = List.filled_by(100, sequence => {
    extra = if sequence == 10 { peak } else { rest.get(sequence - 11) else 0 }
    Arrival { sequence, created: 20ms * sequence - 1ms * extra, arrived: 20ms * sequence }
  })

  settings = Settings { target_loss: 0.0, initial_lateness: 0s, memory: each(3, 500) }
  var player = Player(arrivals, settings)
  player.run_to_end()
  expect player.longest_lasting_delay == 0s
}

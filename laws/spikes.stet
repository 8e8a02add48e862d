// A plain buffer's laws on spikes.

part of proved

// Whatever calls are made, an outlier begins a spike just when no other has come
// within `spike_spacing`, and fewer than two spikes have begun since a calm run or a fresh start.
// A restart is such a start.
pub fn count_spikes(settings: Settings, calls: [Call]) -> ProofOnly<Bool> fails InvalidSettings {
  claim if succeeds { result }

  var buffer = Buffer<Text>.new(settings)
  spec var spikes = 0
  spec var run = 0
  spec var last_outlier: Duration? = none
  spec var is_right = true
  for call in calls {
    invariant identical(buffer.settings(), settings) and is_right
    invariant buffer.estimator.filter.recent_spikes == spikes
    invariant buffer.estimator.filter.calm_items == run
    invariant buffer.estimator.filter.last_outlier == last_outlier

    match call {
      :receive(item, arrived) => {
        spec is_fresh = buffer.estimator.starts_afresh(item.created, arrived, buffer.is_expiring)
        spec lateness = buffer.estimator.lateness_of(item.created, arrived)
        spec is_outlier =
          not is_fresh and lateness - buffer.lasting_delay() > settings.spike_threshold
        was_in_spike = buffer.is_in_spike(arrived)
        if buffer.receive(item, arrived) is :duplicate { continue }

        spec is_soon = last_outlier is some(time) and arrived - time <= settings.spike_spacing
        spec begins = is_outlier and not was_in_spike and not is_soon and spikes < 2
        spec is_right = is_right and buffer.is_in_spike(arrived) == (was_in_spike or begins)
        spec last_outlier = if is_outlier {
          some(arrived)
        } else if is_fresh {
          none
        } else {
          last_outlier
        }

        spec run = if is_outlier { 0 } else if is_fresh { 1 } else { run + 1 }
        spec is_calm_run = run >= settings.spike_spacing / settings.interval
        spec spikes = if is_fresh or is_calm_run { 0 } else { spikes + Int(begins) }
      }
      :mark_pause(after) => buffer.mark_pause(after)
      :tick(now) => _ = buffer.tick(now)
      :restart => {
        buffer.restart()
        spec spikes = 0
        spec run = 0
        spec last_outlier = none
      }
    }
  }

  proof_only(is_right)
}

// One isolated spike, of any height and shape, never takes the lasting delay above a step that
// allows for the jitter before and after it. While it lasts, it doesn't move the delay at all.
//
// Besides what it requires, it assumes that you don't restart, that no arrival in `spike` shows
// that it `is_no_isolated_spike`, and that each in `after` `is_jitter_or_spike`. It holds up to the
// first call that breaks one of those.
pub fn ride_out_spike(
  edit buffer: Buffer<Text>,
  step: Size,
  start: Duration,
  spike: [Call],
  after: [Call],
) -> Bool {
  proved require is_calm_within(buffer, step, start)
    and arrive_in_one_spike(spike, start, buffer.settings())
  claim result

  match play_spike(edit buffer, step, start, spike) {
    :no_spike => true
    :raised => false
    :held => stays_within_step(edit buffer, step, after)
  }
}

// What it assumes.

// No outlier or spike is near `start`, and what's been heard is within the step. If items are
// already too late to play, that can't yet make it start afresh.
spec fn is_calm_within(buffer: Buffer<Text>, step: Size, start: Duration) -> Bool {
  estimator = buffer.estimator
  estimator.filter.is_calm(start, buffer.settings())
    and not buffer.is_in_spike(start)
    and estimator.is_under(step, none)
    and (if estimator.outage() is some(outage) { outage.overtime_since is none })
    and can_wait_for_spike(buffer)
}

spec fn can_wait_for_spike(buffer: Buffer<Text>) -> Bool {
  outage = buffer.estimator.outage() else return true
  outage.spikes < 2
    and (outage.delay_before is none or not buffer.estimator.filter.needs_calm_run())
}

spec fn arrive_in_one_spike(calls: [Call], start: Duration, settings: Settings) -> Bool {
  every call in calls {
    if call is :receive(_, arrived) { 0s <= arrived - start <= settings.spike_length }
  }
}

// Whether an arrival rules a spike out, when no outlier has come since `start`.
fn is_no_isolated_spike(
  buffer: Buffer<Text>,
  item: Item<Text>,
  arrived: Duration,
  start: Duration,
) -> Bool {
  // An outlier begins none if two have begun since the last calm run.
  if would_be_outlier(buffer, item, arrived) { return buffer.estimator.filter.needs_calm_run() }

  // A rise isn't one unless it passes the threshold within the onset. Nor can that have more items
  // than the capacity, unless they could have been made an interval apart.
  settings = buffer.settings()
  count = buffer.estimator.filter.suspects.size
  span = settings.spike_onset + settings.max_delay + settings.spike_threshold
  arrived - start >= settings.spike_onset
    or (count >= settings.capacity and settings.interval * count >= span)
}

// Once the spike is over, an item is jitter if it's within the step, the maximum delay and the
// threshold. But what has been unplayable for longer than a spike lasts is a slower route.
fn is_jitter_or_spike(
  buffer: Buffer<Text>,
  item: Item<Text>,
  arrived: Duration,
  step: Size,
) -> Bool {
  settings = buffer.settings()
  lateness = lateness_of(buffer, item, arrived)
  is_jitter = is_within_step(lateness, step, settings)
    and lateness <= settings.max_delay
    and not would_be_outlier(buffer, item, arrived)
  since = if buffer.estimator.outage() is some(outage) {
    outage.overtime_since else arrived
  } else {
    arrived
  }

  is_slower_route = is_unplayable(buffer, item, arrived) and arrived - since > settings.spike_length
  (is_jitter or buffer.is_in_spike(arrived)) and not is_slower_route
}

// What it promises, during the spike and after it.

type Outcome = no_spike | held | raised

// After each call, the lasting delay is within the step. From the first outlier on, it doesn't
// move.
fn play_spike(edit buffer: Buffer<Text>, step: Size, start: Duration, calls: [Call]) -> Outcome {
  proved require is_calm_within(buffer, step, start)
    and arrive_in_one_spike(calls, start, buffer.settings())
  claim result is not :raised
  claim if result is :held { has_set_spike_aside(buffer, step) }

  settings = buffer.settings()
  var at_peak: Duration? = none
  for call in calls {
    invariant identical(buffer.settings(), settings)
    invariant is_within_step(buffer.lasting_delay(), step, settings)
    invariant if at_peak is some(delay) {
      buffer.lasting_delay() == delay
        and buffer.estimator.filter.has_peaked(start)
        and buffer.estimator.outage()?.delay_before is none
    } else {
      buffer.estimator.is_under(step, start)
        and buffer.estimator.filter.is_calm(start, settings)
        and not buffer.is_in_spike(start)
        and can_wait_for_spike(buffer)
        and if buffer.estimator.outage() is some(outage) {
          (outage.overtime_since else start) >= start
        }
    }

    match call {
      :receive(item, arrived) => {
        if at_peak is none and is_no_isolated_spike(buffer, item, arrived, start) {
          return :no_spike
        }

        before = buffer.lasting_delay()
        is_peak = at_peak is none and would_be_outlier(buffer, item, arrived)
        if buffer.receive(item, arrived) is not :duplicate and is_peak { at_peak = before }
      }
      :mark_pause(after) => buffer.mark_pause(after)
      :tick(now) => _ = buffer.tick(now)
      :restart => return :no_spike
    }

    if not is_within_step(buffer.lasting_delay(), step, settings) { return :raised }
    if at_peak is some(delay) and buffer.lasting_delay() != delay { return :raised }
  }

  if at_peak is none { :no_spike } else { :held }
}

// After each call, the lasting delay is still within the step.
fn stays_within_step(edit buffer: Buffer<Text>, step: Size, calls: [Call]) -> Bool {
  proved require has_set_spike_aside(buffer, step)
  claim result

  settings = buffer.settings()
  for call in calls {
    invariant identical(buffer.settings(), settings) and has_set_spike_aside(buffer, step)

    match call {
      :receive(item, arrived) => {
        if not is_jitter_or_spike(buffer, item, arrived, step) { break }
        buffer.receive(item, arrived)
      }
      :mark_pause(after) => buffer.mark_pause(after)
      :tick(now) => _ = buffer.tick(now)
      :restart => break
    }

    if not is_within_step(buffer.lasting_delay(), step, settings) { return false }
  }

  true
}

spec fn has_set_spike_aside(buffer: Buffer<Text>, step: Size) -> Bool {
  buffer.estimator.is_under(step, none) and buffer.estimator.outage()?.delay_before is none
}

// Whether a time is no more than this many steps above the minimum delay.
fn is_within_step(time: Duration, step: Size, settings: Settings) -> Bool {
  time.micros() <= i128(settings.min_delay.micros()) + i128(settings.resolution.micros()) * step
}

fn would_be_outlier(buffer: Buffer<Text>, item: Item<Text>, arrived: Duration) -> Bool {
  lateness_of(buffer, item, arrived) - buffer.lasting_delay() > buffer.settings().spike_threshold
}

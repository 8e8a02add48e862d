// A plain buffer's laws on spikes.

part of proved

// Whatever calls are made, an outlier begins a spike just when no other has come
// within `spike_spacing`, and fewer than two spikes have begun since a calm run or a fresh start.
// A restart is such a start.
pub fn count_spikes(settings: Settings, calls: [Call]) -> ProofOnly<Bool> fails InvalidSettings {
  claim if succeeds { result }

  var buffer = Buffer<Text>.new(settings)
  spec var spikes = 0
  spec var run = 0
  spec var last_outlier: Duration? = none
  spec var is_right = true
  for call in calls {
    invariant identical(buffer.settings(), settings) and is_right
    invariant buffer.estimator.filter.recent_spikes == spikes
    invariant buffer.estimator.filter.calm_items == run
    invariant buffer.estimator.filter.last_outlier == last_outlier

    match call {
      :receive(item, arrived) => {
        spec is_fresh = buffer.estimator.starts_afresh(item.created, arrived, buffer.is_expiring)
        spec lateness = buffer.estimator.lateness_of(item.created, arrived)
        spec is_outlier =
          not is_fresh and lateness - buffer.lasting_delay() > settings.spike_threshold
        was_in_spike = buffer.is_in_spike(arrived)
        if buffer.receive(item, arrived) is :duplicate { continue }

        spec is_soon = last_outlier is some(time) and arrived - time <= settings.spike_spacing
        spec begins = is_outlier and not was_in_spike and not is_soon and spikes < 2
        spec is_right = is_right and buffer.is_in_spike(arrived) == (was_in_spike or begins)
        spec last_outlier = if is_outlier {
          some(arrived)
        } else if is_fresh {
          none
        } else {
          last_outlier
        }

        spec run = if is_outlier { 0 } else if is_fresh { 1 } else { run + 1 }
        spec is_calm_run = run >= settings.spike_spacing / settings.interval
        spec spikes = if is_fresh or is_calm_run { 0 } else { spikes + Int(begins) }
      }
      :mark_pause(after) => buffer.mark_pause(after)
      :tick(now) => _ = buffer.tick(now)
      :restart => {
        buffer.restart()
        spec spikes = 0
        spec run = 0
        spec last_outlier = none
      }
    }
  }

  proof_only(is_right)
}

// One isolated spike, of any height and shape, never takes the lasting delay above a step that
// allows for the jitter before and after it. While it lasts, it doesn't move the delay at all.
pub fn ride_out_spike(
  edit buffer: Buffer<Text>,
  step: Size,
  start: Duration,
  spike: [Call],
  after: [Call],
) -> Bool {
  proved require buffer.estimator.is_under(step, none)
  proved require if buffer.estimator.outage() is some(outage) {
    outage.spikes < 2
      and outage.overtime_since is none
      and (outage.delay_before is none or not buffer.estimator.filter.needs_calm_run())
  }

  require buffer.estimator.filter.is_calm(start, buffer.settings())
    and not buffer.is_in_spike(start)
  require every call in spike {
    if call is :receive(_, arrived) { 0s <= arrived - start <= buffer.settings().spike_length }
  }

  claim result

  settings = buffer.settings()
  ceiling = i128(settings.min_delay.micros()) + i128(settings.resolution.micros()) * step
  var at_peak: Duration? = none
  for call in spike {
    invariant identical(buffer.settings(), settings) and buffer.lasting_delay().micros() <= ceiling
    invariant if at_peak is none and buffer.estimator.outage() is some(outage) {
      outage.spikes < 2
        and (outage.overtime_since else start) >= start
        and (outage.delay_before is none or not buffer.estimator.filter.needs_calm_run())
    }

    invariant if at_peak is some(delay) {
      buffer.lasting_delay() == delay
        and buffer.estimator.filter.has_peaked(start)
        and buffer.estimator.outage()?.delay_before is none
    } else {
      buffer.estimator.is_under(step, start)
        and buffer.estimator.filter.is_calm(start, settings)
        and not buffer.is_in_spike(start)
    }

    before = buffer.lasting_delay()
    match call {
      :receive(item, arrived) => {
        // A rise isn't a spike unless it passes the threshold within the onset. Nor can that
        // have more items than the capacity, unless they could have been made an interval apart.
        count = buffer.estimator.filter.suspects.size
        span = settings.spike_onset + settings.max_delay + settings.spike_threshold
        is_too_slow = arrived - start >= settings.spike_onset
          or (count >= settings.capacity and settings.interval * count >= span)
        is_outlier = lateness_of(buffer, item, arrived) - before > settings.spike_threshold
        if at_peak is none and not is_outlier and is_too_slow { return true }

        // Nor is it one if two have begun since the last calm run.
        if at_peak is none and is_outlier and buffer.estimator.filter.needs_calm_run() {
          return true
        }

        if buffer.receive(item, arrived) is not :duplicate and is_outlier {
          at_peak = at_peak else before
        }
      }
      :mark_pause(last) => buffer.mark_pause(last)
      :tick(now) => _ = buffer.tick(now)
      :restart => return true
    }

    if buffer.lasting_delay().micros() > ceiling { return false }
    if at_peak is some(delay) and buffer.lasting_delay() != delay { return false }
  }

  if at_peak is none { return true }
  for call in after {
    invariant identical(buffer.settings(), settings) and buffer.estimator.is_under(step, none)
    invariant buffer.estimator.outage()?.delay_before is none

    match call {
      :receive(item, arrived) => {
        // Once the spike is over, an item is jitter if it's within the step, the maximum delay and
        // the threshold.
        lateness = lateness_of(buffer, item, arrived)
        is_jitter = lateness.micros() <= ceiling
          and lateness <= settings.max_delay
          and lateness - buffer.lasting_delay() <= settings.spike_threshold
        if not is_jitter and not buffer.is_in_spike(arrived) { break }

        // Jitter that has been unplayable for this long, outside spikes, is a slower route.
        onset = if buffer.estimator.outage() is some(outage) {
          outage.overtime_since else arrived
        } else {
          arrived
        }

        if is_unplayable(buffer, item, arrived) and arrived - onset > settings.spike_length {
          break
        }

        _ = buffer.receive(item, arrived)
      }
      :mark_pause(last) => buffer.mark_pause(last)
      :tick(now) => _ = buffer.tick(now)
      :restart => break
    }

    if buffer.lasting_delay().micros() > ceiling { return false }
  }

  true
}

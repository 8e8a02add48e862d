// The terms in which the pacer's claims are written. They restate its rules apart from the code.

part of pacing

// The creation times leave a whole interval to spare between these two items.
spec fn shows_pause(
  from: Timing,
  sequence: Int,
  created: Duration,
  settings: ValidSettings,
) -> Bool {
  (created - from.created).micros() >= (sequence - from.sequence + 1) * settings.interval.micros()
}

// Since the last item played, there's a mark before this one, or a whole interval to spare.
pub spec fn Pacer.pauses_before(
  self,
  sequence: Int,
  created: Duration,
  settings: ValidSettings,
) -> Bool {
  last = @last_played else return true
  shows_pause(last, sequence, created, settings)
    or any mark in @pauses.entries() { mark.key < sequence }
}

// The last tick that didn't stretch played the item before this one, and their times show no pause.
pub spec fn Pacer.runs_on_to(
  self,
  sequence: Int,
  created: Duration,
  settings: ValidSettings,
) -> Bool {
  @last_played is some(last)
    and sequence == last.sequence + 1
    and @covered == 0
    and not shows_pause(last, sequence, created, settings)
}

// The same, with no mark between them either.
pub spec fn Pacer.is_next_in_flow(
  self,
  sequence: Int,
  created: Duration,
  settings: ValidSettings,
) -> Bool {
  @runs_on_to(sequence, created, settings) and not @pauses_before(sequence, created, settings)
}

// This item is the first, or follows a pause of an interval or more, or plays at the right delay.
// A mark isn't such a pause if a skip has crossed it, or an empty one has come before it.
pub spec fn Pacer.renews_patience(
  self,
  sequence: Int,
  created: Duration,
  delay: Duration,
  is_skip: Bool,
  lasting_delay: Duration,
  settings: ValidSettings,
) -> Bool {
  last = @last_played else return true
  (@pauses_before(sequence, created, settings)
      and (shows_pause(last, sequence, created, settings) or not (is_skip or @has_had_empty_mark))
      and created - last.created - settings.interval >= settings.interval)
    or (delay >= wanted_delay(lasting_delay, settings)
      and not is_too_long(delay, lasting_delay, settings))
}

// The lasting delay, or as near as leaves a whole tick before the maximum.
pub spec fn wanted_delay(lasting_delay: Duration, settings: ValidSettings) -> Duration {
  max(min(lasting_delay, settings.max_delay - settings.interval), settings.min_delay)
}

pub spec fn is_too_long(delay: Duration, lasting_delay: Duration, settings: ValidSettings) -> Bool {
  delay - wanted_delay(lasting_delay, settings) >= settings.interval + settings.interval / 2
}

// The delay is too long, and the next item's is shorter without being too short.
pub spec fn is_worth_a_skip(
  delay: Duration,
  next_delay: Duration,
  lasting_delay: Duration,
  settings: ValidSettings,
) -> Bool {
  is_too_long(delay, lasting_delay, settings)
    and wanted_delay(lasting_delay, settings) <= next_delay < delay
}

// A pause that the creation times show ends at the same tick, whatever has been marked.
pub proof fn marks_leave_pauses_alone(
  one: Pacer,
  other: Pacer,
  outlook: Outlook,
  settings: ValidSettings,
) {
  require identical(one, Pacer { ..other, pauses: one.pauses })
  require outlook.first is some(first)
    and one.last_played is some(last)
    and last.sequence < first.sequence
    and shows_pause(last, first.sequence, first.created, settings)
  claim outlook.played_by(one.choose(outlook, settings))
    == outlook.played_by(other.choose(outlook, settings))
}

// The terms in which the pacer's claims are written. They restate its rules apart from the code.

part of pacing

// What a tick promises.

// What plays has at least the minimum delay. It's within the maximum, if the first item is.
spec fn keeps_bounds(choice: Choice, outlook: Outlook, settings: ValidSettings) -> Bool {
  if choice is :stretch | :cover(_) { return true }
  outlook.first is some(first)
    and outlook.played_by(choice) is some(played)
    and settings.min_delay <= played.delay <= max(first.delay, settings.max_delay)
}

// Any first item is still short of the lasting delay, or of the delay of the last item played.
spec fn Pacer.may_hold_back(self, outlook: Outlook, settings: ValidSettings) -> Bool {
  first = outlook.first else return true
  first.delay < max(max(outlook.lasting_delay, settings.min_delay), @last_played?.delay else 0s)
}

// The next item in the flow has too short a delay. Until patience runs out, only the minimum
// counts.
spec fn Pacer.is_stretch_due(self, outlook: Outlook, settings: ValidSettings) -> Bool {
  first = outlook.first else return false
  due = if @is_patient(outlook.now) {
    settings.min_delay
  } else {
    wanted_delay(outlook.lasting_delay, settings)
  }

  @is_next_in_flow(first.sequence, first.created, settings) and first.delay < due
}

// A skip would help and can't wait, and the times show no pause on either side. Marks have no say.
pub spec fn Pacer.is_skip_due(self, outlook: Outlook, settings: ValidSettings) -> Bool {
  outlook.first is some(first)
    and outlook.second is some(second)
    and @runs_on_to(first.sequence, first.created, settings)
    and second.sequence == first.sequence + 1
    and not shows_pause(first, second.sequence, second.created, settings)
    and is_worth_a_skip(first.delay, second.delay, outlook.lasting_delay, settings)
    and not outlook.is_in_spike
    and not @is_patient(outlook.now)
}

// Between items that run on, a tick covers just when a mark lets a delay that's too short grow.
spec fn Pacer.only_breaks_flow_at_mark(
  self,
  choice: Choice,
  outlook: Outlook,
  settings: ValidSettings,
) -> Bool {
  first = outlook.first else return true
  if not @runs_on_to(first.sequence, first.created, settings) { return true }
  (choice is :cover(_))
    == (@pauses_before(first.sequence, first.created, settings)
      and first.delay < wanted_delay(outlook.lasting_delay, settings))
}

// It knows the last item played, and how many ticks have been covered since.
spec fn Pacer.has_noted_turn(self, before: Pacer, choice: Choice, outlook: Outlook) -> Bool {
  @last_played == (outlook.played_by(choice) else before.last_played)
    and @covered == match choice {
      :play | :skip => 0
      :stretch => before.covered
      :cover(_) => before.covered + 1
    }
}

// Patience is never taken back, and only a correction, a pause or the right delay adds to it.
spec fn Pacer.has_kept_patience(
  self,
  before: Pacer,
  choice: Choice,
  outlook: Outlook,
  settings: ValidSettings,
) -> Bool {
  is_renewed = before.is_renewed_by(choice, outlook, settings)
  every time: Duration {
    @is_patient(time)
      == (before.is_patient(time)
        or (choice is :stretch | :skip and time < outlook.now + settings.correction_spacing)
        or (is_renewed and time < outlook.now + settings.patience))
  }
}

// A mark with no gap behind it is remembered until patience is renewed.
spec fn Pacer.has_noted_empty_mark(
  self,
  before: Pacer,
  choice: Choice,
  outlook: Outlook,
  settings: ValidSettings,
) -> Bool {
  passes_empty_mark = outlook.played_by(choice) is some(played)
    and before.last_played is some(last)
    and played.sequence == last.sequence + 1 + Int(choice is :skip)
    and before.pauses_before(played.sequence, played.created, settings)
  @has_had_empty_mark
    == (not before.is_renewed_by(choice, outlook, settings)
      and (before.has_had_empty_mark or passes_empty_mark))
}

// The terms that those are built from.

spec fn Pacer.is_renewed_by(
  self,
  choice: Choice,
  outlook: Outlook,
  settings: ValidSettings,
) -> Bool {
  outlook.played_by(choice) is some(played)
    and @renews_patience(
      played.sequence,
      played.created,
      played.delay,
      choice is :skip,
      outlook.lasting_delay,
      settings,
    )
}

// The creation times leave a whole interval to spare between these two items.
spec fn shows_pause(
  from: Timing,
  sequence: Int,
  created: Duration,
  settings: ValidSettings,
) -> Bool {
  (created - from.created).micros() >= (sequence - from.sequence + 1) * settings.interval.micros()
}

// Since the last item played, there's a mark before this one, or a whole interval to spare.
pub spec fn Pacer.pauses_before(
  self,
  sequence: Int,
  created: Duration,
  settings: ValidSettings,
) -> Bool {
  last = @last_played else return true
  shows_pause(last, sequence, created, settings)
    or any mark in @pauses.entries() { mark.key < sequence }
}

// The last tick that didn't stretch played the item before this one, and their times show no pause.
pub spec fn Pacer.runs_on_to(
  self,
  sequence: Int,
  created: Duration,
  settings: ValidSettings,
) -> Bool {
  @last_played is some(last)
    and sequence == last.sequence + 1
    and @covered == 0
    and not shows_pause(last, sequence, created, settings)
}

// The same, with no mark between them either.
pub spec fn Pacer.is_next_in_flow(
  self,
  sequence: Int,
  created: Duration,
  settings: ValidSettings,
) -> Bool {
  @runs_on_to(sequence, created, settings) and not @pauses_before(sequence, created, settings)
}

// This item is the first, or follows a pause of an interval or more, or plays at the right delay.
// A mark isn't such a pause if a skip has crossed it, or an empty one has come before it.
pub spec fn Pacer.renews_patience(
  self,
  sequence: Int,
  created: Duration,
  delay: Duration,
  is_skip: Bool,
  lasting_delay: Duration,
  settings: ValidSettings,
) -> Bool {
  last = @last_played else return true
  (@pauses_before(sequence, created, settings)
      and (shows_pause(last, sequence, created, settings) or not (is_skip or @has_had_empty_mark))
      and created - last.created - settings.interval >= settings.interval)
    or (delay >= wanted_delay(lasting_delay, settings)
      and not is_too_long(delay, lasting_delay, settings))
}

// The lasting delay, or as near as leaves a whole tick before the maximum.
pub spec fn wanted_delay(lasting_delay: Duration, settings: ValidSettings) -> Duration {
  max(min(lasting_delay, settings.max_delay - settings.interval), settings.min_delay)
}

pub spec fn is_too_long(delay: Duration, lasting_delay: Duration, settings: ValidSettings) -> Bool {
  delay - wanted_delay(lasting_delay, settings) >= settings.interval + settings.interval / 2
}

// The delay is too long, and the next item's is shorter without being too short.
pub spec fn is_worth_a_skip(
  delay: Duration,
  next_delay: Duration,
  lasting_delay: Duration,
  settings: ValidSettings,
) -> Bool {
  is_too_long(delay, lasting_delay, settings)
    and wanted_delay(lasting_delay, settings) <= next_delay < delay
}

// A pause that the creation times show ends at the same tick, whatever has been marked.
pub proof fn marks_leave_pauses_alone(
  one: Pacer,
  other: Pacer,
  outlook: Outlook,
  settings: ValidSettings,
) {
  require identical(one, Pacer { ..other, pauses: one.pauses })
  require outlook.first is some(first)
    and one.last_played is some(last)
    and last.sequence < first.sequence
    and shows_pause(last, first.sequence, first.created, settings)
  claim outlook.played_by(one.choose(outlook, settings))
    == outlook.played_by(other.choose(outlook, settings))
}

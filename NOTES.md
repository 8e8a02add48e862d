# Notes

README.md explains the terms. The rules that it and its pages in docs/ give aren't repeated under "Other rules".

## Rules that must always hold
1. My items play in sequence order, and none plays twice.
2. Every item that I pass in is counted once: as played, waiting, late, skipped or duplicate. A restart hands back each one that it skips, just once.
3. An item that's within the lasting delay is only late if the order or my maximum requires it.
4. The reported delay is the one with which the item really played.
5. No item plays with less delay than my minimum, or more than my maximum, counted from the fastest trip that had arrived by then and is still recent, as silences have slowed it.
6. The lasting delay is the shortest that meets my target loss, going by recent lateness. So jitter that keeps coming back is learned, however long my pauses, but for the part that a silence leaves unseen.
7. One isolated spike never raises the lasting delay.
8. Drift of up to 100 parts in a million doesn't build up over silences of more than a second.
9. Playing never gets stuck: the next item isn't held back once it has waited as long as the lasting delay, and as long as the item before it.
10. While items flow without a break, the delay waits for a pause before it changes.
11. A pause that the creation times show plays for just as long unmarked as marked, and marks with no pause behind them never keep a delay too long for good.
12. The first four rules hold across restarts. Rules 5 to 11 begin again at each one, as in a new buffer, so nothing that was measured before it has any say in the lasting delay.
13. An RTP receiver counts each packet once across drops and takeovers, and keeps the other rules within each stream, once that gets the ticks. A stream whose packets all fit plays just as it would, unwrapped, in a plain buffer, but for the names of gaps, wherever its numbers and timestamps start.
14. Strangers that never take over change nothing about how the current stream plays, or its delay.
15. No header can crash the receiver.
16. A program that uses the package as README.md shows can be released, whatever its values are.

## Other rules

### Arrivals
- A copy is a duplicate if the original is waiting, is among the `capacity` highest numbers received, or is among the `capacity` highest that restarts have handed back. An older copy is treated as a new arrival, and so is late if the original has played.
- Every arrival but a duplicate is measured, even if it's late or finds the buffer full. Its trip counts, it ends its own stream's silence, and it may be the first after a restart.
- An item is late if it's later than the maximum delay, if it's out of order, or if a tick has covered its turn and it isn't forgiven. Each tick that's covered after an item plays is the turn of the next number.
- An item is out of order if a tick has played or skipped a number that's as high or higher, or if restarts have handed back more than `capacity` such numbers. Short of that, one that's numbered below a handed-back item can still play.
- A covered turn is forgiven for an item that's no later than the lasting delay as that stood just before it arrived, is no later than the last item's delay, is more than the spike threshold into a gap and not its first, is an outlier, follows a pause, or has an earlier item waiting. The delay grows to fit it.

### Ticks
- Until the next item arrives, an unmarked pause is covered as `:missing`, and so is the end of a stream.
- Of more than `capacity` pause marks, the nearest are kept.
- While items flow, a mark with no pause in the creation times makes a gap until the delay has grown to the lasting delay, and holds no item back beyond that, even at an early tick.
- A mark just before missing items counts as a pause, since the numbers may run on through one. But it doesn't renew the wait for a pause if a mark with no gap behind it has come since that was last renewed.
- Missing items leave the delay as it was, unless patience has run out or it's over an interval too short. Any gap leaves out the part of the last item's delay by which the fastest recent trip has since got slower.
- A faster trip changes the delay of the waiting items without moving them, so it isn't a change that waits for a pause. The next gap or pause may then be cut short by as much as the trip was faster, since it goes by the delay that was reported for the last item played.
- A delay is only too long, and worth a skip, at one and a half intervals over the lasting delay. In a spike, only the maximum delay makes a tick skip.
- The delay waits `patience` from the last item that was the first, followed a pause of an interval or more, or played at the right delay. So a gap that outlasts that leaves no wait for the delay that it added, and after a long stall, skips may begin as soon as the spike is over.
- The bounds come before patience: a tick stretches at once for the minimum, and skips at once for the maximum. But an item that's over the maximum, behind one that can still play, is skipped in its turn.

### Learning
- A `memory` of 1 is refused, as 0 is, since it can't learn jitter.
- An item that's later than the lasting delay only counts once another arrives `spike_onset` or more after it, or to make room for another. There's room for `capacity` of them, or for as many as are made in `spike_onset + max_delay + spike_threshold` if that's more. If that arrival begins a spike, the item is set aside with the spike, however long ago it came. If a spike does count, only about its first `capacity` items do.
- A calm run's length is rounded down, so that in a steady stream it takes no longer than `spike_spacing`. Late items and those in a spike count in it, unless they're outliers.
- Slowing the recent trips for a silence comes before all else that an item does, a fresh start included. It doesn't change when they're forgotten.
- When the fastest recent trip is forgotten for a slower one, the lateness that's been heard is lessened to match: by whole steps of `resolution` for what already counts, and exactly for what's set aside or waiting to count. Lateness over the maximum delay is first cut to the first step that reaches that, so the lasting delay may be too short until such items come again.

### Fresh starts
- An item is unplayable if it's later than the maximum delay. From a tick that skips and plays nothing, until one plays, so is an item that's less than an interval under the maximum, though it's still kept. An outage is a run of unplayable items, so a slower route that leaves some playable isn't one, and only leaves the delay as the old trips are forgotten.
- Once an outage has gone on for longer than a spike lasts, its next item outside a spike starts measuring afresh, from `initial_lateness`, unless it may be part of a spike, or jitter:
  - In a calm time, an outlier may begin a spike, and other items wait `spike_onset` to see whether one does. Neither applies once the outage has been in two spikes.
  - An item that's within both the maximum and the threshold may be jitter, so it waits a further `spike_length + spike_threshold`.
  - While no spike can begin for want of a calm run, an outlier has neither wait. If the outage began with an outlier and has been in no spike, it's enough to be an outlier by the lasting delay from before it, since its items may have raised that.

### RTP
- A packet that joins a stream counts there even if it's late or finds the buffer full: it may be the highest packet, which is the first to come with the highest number, and it counts toward a newcomer's three numbers and its lowest. Its marker and flag mark pauses, even if it's a duplicate.
- A packet from below a takeover is out of order, so it's late each time it comes, even within the lasting delay or after a restart. It marks no pause.
- A packet that finds the newcomer full is skipped, and never a stray.
- A packet doesn't fit a stream if its creation time would be beyond a Duration's 36,000 years.
- Before the first packet, the lasting delay and the spike that are reported are a new buffer's.
- Each tick adds one `interval` toward the concealment limit, whenever it's called. A tick that skips and plays nothing counts too, but its gap has no name to change.
- A newcomer may take over sooner after a restart, since nothing of the current stream is left waiting. It keeps what it has measured, so rule 12 doesn't reach it.

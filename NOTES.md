# Notes

## Rules that must always hold
1. My items play in sequence order, and none plays twice.
2. Every item that I pass in is counted once: as played, waiting, late, skipped or duplicate.
3. No item plays with less delay than my minimum, or more than my maximum, counted from the fastest trip that had arrived by then and is still recent, as silences have slowed it.
4. One isolated spike never raises the lasting delay.
5. The lasting delay is the shortest that meets my target loss, going by recent lateness.
6. Playing never gets stuck: the next item isn't held back once it has waited as long as the lasting delay, and as long as the item before it.
7. While items flow without a break, the delay waits for a pause before it changes.
8. The reported delay is the one with which the item really played.
9. Jitter that keeps coming back is learned, however long the pauses between my items, but for the part that a silence leaves unseen.
10. A pause that the creation times show plays for just as long unmarked as marked.
11. Marks with no pause behind them never keep a delay too long for good.
12. Nothing that was measured before a restart has any say in the lasting delay after it.
13. A restart hands back every item that it skips, just once.
14. An item that's within the lasting delay is only late if the order or my maximum requires it.
15. Drift of up to 100 parts in a million doesn't build up over silences of more than a second.

Rules 1, 2, 8 and 14 hold across restarts. The rest of the first eleven, and rule 15, begin again at each one, as in a new buffer.

In an RTP receiver, rule 2 holds across drops and takeovers, and the others hold within each stream, once it gets the ticks. A new stream inherits nothing, even from the same source.

16. An RTP stream whose packets all fit plays just as it would, unwrapped, in a plain buffer, but for the names of gaps, wherever its numbers and timestamps start.
17. Strangers that never take over change nothing about how the current stream plays, or its delay.
18. No header can crash the receiver.

Of the whole package:

19. A program that uses it as README.md shows can be released, whatever its values are.

## Other rules
- A `memory` of 1 is refused, as 0 is, since it can't learn jitter.
- A trip is recent for `memory` to twice `memory` items, not counting those in a spike. The trip of an item that's late or finds the buffer full counts too.
- A silence is the time between two arrivals that aren't duplicates, whether they're kept, late or skipped. In an RTP receiver, each stream has its own. Slowing the recent trips for one comes before all else that the item does, a fresh start included. It leaves the lateness that's been heard, and when trips are forgotten, alone.
- A faster trip changes the delay of the waiting items without moving them, so it isn't a change that waits for a pause. The next gap or pause may then be cut short by as much as the trip was faster, even past half its length, since it goes by the delay that was reported for the last item played.
- An item is late if it's later than the maximum delay, if a higher number has been played or skipped by a tick, or if a tick has covered its turn. Each tick that's covered after an item plays is the turn of the next number.
- A covered turn is forgiven, so long as the order and the maximum allow, for an item that's an outlier, is no later than the lasting delay as that stood just before it arrived, is no later than the last item's delay, follows a pause, has an earlier item waiting, or is more than the spike threshold into a gap and not its first. The delay grows to fit it.
- A copy is a duplicate if the original is waiting, is among the `capacity` highest numbers received, or is among the `capacity` highest that restarts have handed back. An older copy is treated as a new arrival, and so is late if the original has played. Duplicates don't affect the delay.
- A full buffer skips the item that's arriving. Of more than `capacity` pause marks, the nearest are kept.
- Creation times that leave a whole interval unaccounted for show a pause, even with no mark. A forward jump of the clock is taken for a pause, at a mark too. Until the next item arrives, an unmarked pause is covered as `:missing`, and so is the end of a stream.
- A pause gives up at most half its length, or one tick if that's more.
- A mark with no pause in the creation times lets the delay grow to the lasting delay at once, by a gap. While items flow, it holds none back beyond that, even at an early tick, and the item on either side of it may be skipped. Only a pause that the times show protects the item before it.
- A mark just before missing items counts as a pause, since the numbers may run on through one. But it doesn't renew the wait for a pause if a mark with no gap behind it has come since that was last renewed.
- Missing items leave the delay as it was, unless patience has run out or it's over an interval too short. Any gap leaves out the part of the last item's delay that has since moved into the baseline.
- A delay is only too long, and worth a skip, at one and a half intervals over the lasting delay. In a spike, only the maximum delay makes a tick skip.
- The delay waits `patience` from the last item that was the first, followed a pause of an interval or more, or played at the right delay. So a gap that outlasts that leaves no wait for the delay that it added, and a long stall's delay gets no new wait: skips may begin as soon as the spike is over.
- The bounds come before patience: a tick stretches at once for the minimum, and skips at once for the maximum.
- An item that's over the maximum delay, behind one that can still play, is skipped in its turn.
- An item that's later than the lasting delay only counts once another arrives `spike_onset` or more after it, or to make room for another. There's room for `capacity` of them, or for as many as are made in `spike_onset + max_delay + spike_threshold` if that's more. If that arrival begins a spike, the item is set aside with the spike, however long ago it came. If a spike does count, only about its first `capacity` items do.
- A calm run is `spike_spacing / interval` arrivals, rounded down, so that in a steady stream it takes no longer than `spike_spacing`. Items in a spike count in it, as do late ones, unless they're outliers.
- When the fastest recent trip is forgotten for a slower one, the lateness that's been heard is lessened to match: by whole steps of `resolution` for what already counts, and exactly for what's set aside or waiting to count. Lateness over the maximum delay is first cut to the first step that reaches that, so the lasting delay may be too short until such items come again.
- An item is unplayable if it's later than the maximum delay. From a tick that skips and plays nothing, until one plays, so is an item that's less than an interval under the maximum, though it's still kept.
- A slower route that leaves some items playable doesn't start measuring afresh, since the maximum counts from a trip that's still recent.
- If every item has been unplayable for longer than a spike lasts, measuring starts afresh, from `initial_lateness`. That waits out a spike, and in a calm time waits `spike_onset` to see whether one begins, unless those items have been in two already. An item that's within both the maximum and the threshold may be jitter, so it waits a further `spike_length + spike_threshold`. A route that's slower by less than that moves out of the delay, and into the baseline, within twice `memory` items.
- While no spike can begin for want of a calm run, an outlier has neither of those two further waits. If the unplayable items began with such an item, and none was in a spike, it's enough to be past the threshold of the lasting delay from before them, since they may have raised it.
- If spikes that count have already taken the lasting delay to within the threshold of a jump back, the items after the jump aren't outliers, so even short bursts wait as jitter does.

### Restarts
- A restart keeps the order, since rule 1 outranks starting over: an item is still late if a tick has played or skipped a higher number. A copy is still a duplicate, whatever became of the original.
- An item that's numbered below one that was handed back can still play. But it's late, unless it's a duplicate, once restarts have handed back more than `capacity` numbers that are as high or higher.
- The first trip after a restart is that of the first arrival that isn't a duplicate, even if it's late.

### RTP
- A stream's highest packet is the first to come with its highest number, even if that one was late or found the buffer full.
- A packet's marker and flag mark pauses in the stream that it joins, even if it's late or a duplicate.
- Late and skipped packets count toward a newcomer's three numbers, and toward the lowest that it had at its takeover. A packet below that is out of order, so it's late each time it comes, even within the lasting delay, and marks no pause.
- A stray is a packet that was waiting in a newcomer when that was dropped. One that found the newcomer full is only skipped.
- The lasting delay and the spike that are reported are the current stream's. Before the first packet, they're a new buffer's.
- Each tick adds one `interval` toward the concealment limit, whenever it's called. A tick that skips and plays nothing counts too, but its gap has no name to change.
- A packet doesn't fit a stream if its creation time would be beyond a Duration's 36,000 years.
- A restart leaves the newcomer with what it has measured, so rule 12 doesn't reach one that later takes over. It may take over sooner, since nothing of the current stream is left waiting.
- A packet from below a takeover is still late after a restart.

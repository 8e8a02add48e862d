# How the delay behaves

This page goes on from [README.md](../README.md#how-it-picks-the-delay), which explains its terms. The
figures are for the default settings.

## Each item's delay

An item's delay counts from the fastest recent trip when it arrives, or from any faster trip that arrives
while it waits. A duplicate's trip doesn't count. So when a backlog arrives, the next tick skips the items
that turn out to be over the maximum delay.

An item plays on the next tick after it has waited long enough. One that's within the lasting delay isn't
late just because a tick has already covered for it, as one may if your ticks come a little fast. It plays if
the order allows, and the delay grows to fit it.

## Pauses

A pause grows or shrinks to bring the delay to the lasting one. Each pause begins the wait of 2 seconds
for another again, so frequent short ones take a delay back only slowly.

The creation times show a pause when they leave a whole interval unaccounted for. Such a pause gives up at
most half its length, or one tick if that's more, whether or not you mark it. But a faster trip that
arrives after the item before it has played may still cut it past half.

A mark with no pause in the creation times lets the delay grow at once, but doesn't prevent a skip. Only a
pause that the times show protects the item before it.

## Spikes

A spike takes in what arrives from 200 ms before its first outlier (`spike_onset`) to 1 s after it
(`spike_length`). A stall's items still play, up to the maximum delay, and later pauses or skips take the
extra delay back. Spikes that go on or come back do count toward the lasting delay. Telling those apart
takes a second, so sudden congestion loses items for a second or two.

These aren't isolated spikes, and the lasting delay may rise to cover them:

- **A stall near another outlier.** Even one outlier in the 10 s before or after a stall makes that stall
  count, unless both fall in the same spike. Pauses count toward the 10 s.
- **A third spike with no calm run before it,** however far apart they are. A calm run is 500 arrivals in a
  row with no outlier (as many as are made in `spike_spacing`), leaving out duplicates. In a call with
  pauses, that takes longer than 10 s. Once two spikes have begun since the last calm run, or since measuring
  began or started afresh, each outlier counts. So a stream of short bursts, such as a cursor's, learns its
  jitter from the third burst on.
- **A slow rise,** which takes `spike_onset` or more to pass the threshold.
- **A small stall after a long silence,** which only passes the threshold by what that leaves unseen.

## When to restart

Call `restart()` when you know that the old trips no longer apply: the phone has moved to another
network, or a call has come off a hold that stopped the sender's clock. Left to itself, a buffer can lose
[seconds of items](#when-the-senders-clock-jumps) before it notices. Jitter, a stall and an ordinary pause
need no restart.

It forgets the trips, lateness, spikes and pause marks, and measures from the next item to arrive. The
counts run on, and `delay()` stays the last played item's until another plays. Order runs on too: a copy
is still a duplicate, and an item is still late if a tick has played or skipped a higher number.

**Call it after the old route's last item, and before the new one's first.** If a straggler from a faster
route arrives afterward, the new items look late again, and it takes another restart. You can call it at
any time, but each one has a cost:

- The waiting items count as skipped, and no tick returns them. There are three, at a delay of 60 ms.
- Ticks cover as a pause until the next item has waited out the initial delay of 60 ms. So if restarts keep
  coming faster than that, nothing plays.
- The lasting delay goes back to `initial_lateness`. A rougher route loses items until it's learned again,
  and on a calmer one, pauses or skips have to take the extra delay back.
- Your pause marks are lost, even those for items that are still to come. Mark those again.

## When the clocks drift

Drift can't be told from a slower route. A steady stream soon forgets its old trips, but a sparse one keeps
them for hours. So after a silence of more than 1 s, which a duplicate doesn't end, every recent trip first
becomes slower by a ten-thousandth of that whole silence, rounded down to a microsecond. The items that are
already waiting keep their delays.

A sparse stream can therefore take **100 parts in a million** of drift over its silences. Any more passes
for lateness until the old trips are forgotten, which takes up to twice `memory` items. So does the drift
between arrivals that are 1 s or less apart. At 100 parts in a million, that's up to 2 ms for voice, and
100 ms for one item a second, where a smaller `memory` helps.

If the clocks are true, that much of an item's lateness goes unseen instead: 6 ms after a minute, 60 ms
after ten, and 360 ms after an hour. It adds up over silences, until a faster trip arrives. It isn't
learned, and isn't part of the item's delay, so it counts toward neither the maximum nor the spike threshold.

## When the sender's clock jumps

**A jump forward** can't be told from a faster trip. It adds to the delay of the items that are waiting at
that moment, and may cost all of them: three, at a delay of 60 ms.

It's also taken for a pause, marked or not, and a pause keeps half its length. So if the jump is within the
maximum delay, up to half of it is heard as a gap, and stays in the delay until pauses or skips take it
back. In all, it may cost the waiting items and as many more as are made in half the jump, which is 12 at
worst, at a delay of 60 ms. A last tick of the extra delay may stay until the next pause, since it isn't
worth a skip.

**A jump back** makes the items that follow look late, and about a second of them may be lost. The same
happens when the times return after one wrong item from the future. A stream of short bursts, over
`spike_spacing` apart, loses up to about two bursts.

If spikes that count have already taken the lasting delay to within the threshold of the jump, the bursts
after it wait as jitter does. That can cost a second burst where the pauses are under `spike_spacing`. It
takes spikes of over 420 ms, and a jump of 481 to 560 ms.

**A jump back or a slower route costs most when it's just under the maximum delay.** If nothing can play,
about two seconds are lost. If jitter puts only some items over the maximum, those are lost until the old
trips are forgotten, which takes up to twice `memory` items, or 20 seconds. A route that's 470 ms slower,
with 40 ms of jitter, loses about two items in three for that long.

# Reviews

## 2027-01-08, of 7d30593 (shipping, sparse streams and real traffic)

**One bug found.** This looked where the review below didn't, through callers that aren't committed:

- `stet release` of programs that import the package, with Text, Int, bytes and a record as values.
- RTP calls of 140,000 numbers, with both counters wrapping, at six clock rates. Each played as in a plain buffer.
- Bursts over five hours with drifting clocks, telephone keys in RTP, and intervals from 1 ms to 2 s.
- Items sent in batches, rare fast trips, repeated stalls, stalls of up to 5 s that drain slowly, uneven
  creation times, narrow bounds with uneven ticks, and `memory` from 1 to 100,000.
- The time for a flood of strangers and for the finest `resolution`: at worst 0.6 ms a packet.

### Bug: a program that uses the RTP receiver can't be released

- **Input.** In a new project, run `stet add PATH_TO_THIS_FOLDER media/playout`, make README.md's RTP example
  its src/main.stet, and run `stet release`.
- **Right answer.** It writes out/main, as it does for README.md's first example. SPEC.md asks for a package
  that other programs import, and a release is how they ship.
- **What it did.** It built nothing, each of the four times that I ran it:

  ```
  deps/media.playout/stream.stet:85:48: error: unproved: This arithmetic may overflow, and `must only panic
  explicitly` covers it. This is in package `media/playout`. Its author needs to fix it.
  ```

  A `Receiver<List<u8>>` fails the same way, and neither `--no-tests` nor `stet prove deps` helps. Nothing
  earlier warns of it: `stet prove` passes here and in the user's project, where `stet build` works too.

### Gaps for the owner to decide

The rules in README.md and NOTES.md allow each of these, but each could hurt a user. Settings are the
defaults unless given, and times are in ms.

1. **Sparse bursts with drifting clocks miss the target loss by far.** Five items, 20 apart, are made each
   minute for five hours, and the odd ones take 200 longer. With true clocks, 6 of 1,500 are late. If the
   receiver's gains 50 parts in a million, 324 are, and the lasting delay reaches 500. With bursts of 25 for
   four hours, odd ones 40 longer and 100 parts in a million, 564 of 6,000 are late, against none. A trip
   stays recent for hours in such a stream. README.md says that the clocks "may drift", and gives no limit.
2. **An interval that's a little short costs many items.** 6,000 items are made at 60 Hz, and item n takes
   10 × (7n mod 5) longer. With an interval and ticks of 16.667, none is late. With 16, 938 are, though the
   lasting delay covers the jitter. With random jitter, even 1% short lost 3.8%.
3. **Telephone keys in RTP pass for jitter.** Packet n arrives at 20n with timestamp 160n, but four runs of
   eight, from 1,000, 1,040, 1,080 and 1,120, each keep the timestamp of their first, which has the marker.
   With no jitter, 18 packets are skipped, some wait 340, and the lasting delay is above 0 for 10 s, up to
   100. README.md doesn't say what to do with such packets.
4. **A `memory` of 1 is accepted, but doesn't learn jitter.** Of 3,000 items, every tenth takes 50 longer.
   All 300 are late, and the lasting delay stays 0. With a `memory` of 2, none is late.

## 2027-01-08, of 184c1a2 (restarts)

**No bug found.** All of this ran through a built caller, which isn't committed:

- 1,500 drawn calls with drawn settings, jitter, stalls, copies, marks and route changes, each through a
  buffer and a receiver. With no restart, every answer matched the version from before restarts. With up to
  30, nothing was returned twice. A buffer handed back just what was waiting, kept its order and bounds,
  and then played higher numbers as a new one did.
- Restarts before, during and after a slower route, and around a faster one, a backlog, and RTP holds of 5 to 60 s.
- Loss and delay under 12 sets of settings and 8 kinds of jitter or drift, ticks that come in clumps, and
  the extremes of numbers and times.
- A restart with a million items waiting (about 1 s with their arrival), and 300,000 restarts (0.5 s).
- Both README examples in a new project, and restarts with values that can't be copied.

### Gaps for the owner to decide

README.md or NOTES.md allows each of these, but each could hurt a user. Settings are the defaults, and
times are in ms. Unless it says otherwise, item n is made and arrives at 20n, with RTP timestamp 160n.

1. **A restart that's one item early is undone.** Items from 100 on take 470 to 510 longer. With a restart
   at 1,990, none of 2,000 is late. At 1,970, just before item 99, 450 are. Items that are late anyway undo
   it too: with a route that's 600 slower, a restart at 2,045 and only item 98 delayed to 2,050, 52 are late.
   A program that hears of a network change can't easily tell which item was the old route's last.
2. **A newcomer keeps trips from before a restart.** Source 1 sends 100 packets. Source 2's packet n is made
   at 2,000 + 20n, and all but its first two take 600 longer. After a restart at 2,300, it takes over and 51
   are late. If they take 300 longer, with a restart at 2,200, the lasting delay goes to 300 with no jitter.
   The ticket asks both to leave the newcomer alone and that nothing measured before has a say.
3. **In a call with pauses, a third lone stall raises the lasting delay.** The sender talks for 1 s in
   every 2, and stalls of 300 begin at 16.1, 32.1 and 48.1 s. The third takes the lasting delay from 0 to
   220, and it's still 100 after 14 s. With no pauses it stays 0. SPEC.md's reader may call all three isolated.
4. **So does one stall near a stray item, or a brief spike that rises slowly.** One item that's 70 late, 9 s
   before a stall of 300, takes it from 0 to 140. Lateness that grows by 2 an item for 32 items takes it to 40.
5. **One wrong high number can silence a plain buffer for good, and a restart doesn't mend it.** Item
   1,000,000 is made and arrives at 1,000, and the sender pauses for 1 s after item 99. The 400 items that
   follow are all late, with or without a restart at 2,900.
6. **An RTP sender that begins again with the same source and numbers isn't heard.** It sends packets 0 to
   249, and then 0 to 599 from 6,000. Even with a restart at 5,900, the first 250 are duplicates: 5 s of silence.
7. **RTP's guesses cost what README.md says.** Copies of packets 0 to 2 at 12,000 take over and play again.
   Two new senders that take turns play none of their 400 packets.
8. **Without a restart, a route that's just under the maximum slower loses most.** With items from 100 on
   taking 490 to 530 longer, 701 of 2,000 are late. A route that's 600 slower makes 51 late.

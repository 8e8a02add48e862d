# Notes

## Open questions
- What is "one isolated spike"? SPEC.md gives no numbers, so they're settings. A spike begins with an item that's over 60 ms later than the lasting delay allows for, is over within 1 s, and has no other such item within 10 s. Anything smaller, longer or more frequent may raise the lasting delay.
- What is the delay measured from? The two clocks needn't agree, so the true travel time can't be known. Lateness and delay, and so the bounds, count from when an item would have arrived by the fastest recent trip.
- What does a tick say in a pause? SPEC.md names four actions, so a pause is a kind of gap: `:cover(:pause)`, as against `:cover(:missing)`.

## Rules that must always hold
1. My items play in sequence order, and none plays twice.
2. Every item that I pass in is counted once: as played, waiting, late, skipped or duplicate.
3. No item plays with less delay than my minimum, or more than my maximum.
4. One isolated spike never raises the lasting delay.
5. The lasting delay is the shortest that meets my target loss, going by recent lateness.
6. Playing never gets stuck: the next item isn't held back once it has waited as long as the lasting delay, and as long as the item before it.
7. While items flow without a break, the delay waits for a pause before it changes.

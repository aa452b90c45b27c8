# Notes

## Open questions about the spec
- **Does a pattern start again with each section?** SPEC.md wants loop boundaries on multiples of a pattern's length "however long the chain". A 7-step pattern that restarted after one bar would loop at steps 16, 23 and 30, which aren't multiples of 7. So nothing restarts. Every pattern is locked to the song's clock, and one that enters late comes in partway through its loop.
- **Which steps are off-beat?** Every second step of the song, and not of each pattern. Otherwise a 7-step hi-hat would swing against the kick on every other loop. So a hit on a pattern's first step can be swung. The loop boundary is an event of its own, and never moves.

## Rules that must always hold
1. A pattern's loops begin exactly on the multiples of its length in ticks, however long the song is.
2. Swing delays only off-beat steps, and never as far as the next step.
3. I hear every hit of my patterns, once, and nothing else.
4. A section starts where the last one ended, and lasts the bars that I asked for, or until its patterns first realign.
5. The events in a file are in ascending tick order.
6. A file reads back as exactly the events that were written.
7. Nothing is written outside the folder that I granted.

# Notes

## Rules that must always hold
1. A pattern's loops begin exactly on the multiples of its length in ticks, however long the song is.
2. Swing delays only the off-beat steps of a bar, never its first, and never as far as the next step. Swing and a lay-back together never carry a played hit to the next step either: a section that would play one is refused.
3. I hear once each hit of my fills, and each hit of my patterns that no fill of the same name covers, and nothing else.
4. A section starts where the last one ended, and lasts the bars or the whole cycles that I asked for, or until its patterns first realign. One that finishes its bar ends on a bar line, less than a bar later than it would have.
5. The events in a file are in ascending tick order.
6. A file reads back as exactly the events that were written.
7. Nothing is written outside the folder that I granted.
8. Whatever writes failed or overlapped, reading a whole song gives me all of one song that was written, or refuses.
9. After a write that succeeds, with nothing else changing the folder, reading the whole song gives exactly its sections and events.
10. A fill never adds, removes or moves a loop boundary, and never changes where a section starts or ends.
11. Laying a drum back never adds or drops a hit, never moves another drum's hit or any loop boundary, and never changes where a section starts or ends.
12. A song in which every amount is 0 gives the same bytes as it did before drums could be laid back.
13. Every loop boundary that's read from a file, edited or not, is on a step.
14. Empty lines and a byte order mark never change what a file reads as.
15. Every song has the same events and the same bytes as it did before silences were skipped, and reads back exactly.

## Other rules
- Patterns follow the song's clock, so one that enters late comes in partway through its loop. A section that plays until it realigns can therefore be very short: after 26 bars, 7 over 4 over 5 lasts 4 steps, and not 140. One cycle always lasts 140.
- A name can be any text that isn't empty and has no CR or LF. Other separators, such as U+2028, are allowed, so a reader has to split lines at LF alone. Sections may share a name, but the patterns in one section may not.
- A section with no patterns has to be measured in bars. It's a rest, apart from any fills.
- A section needn't end on a bar line or an on-beat step, unless it finishes its bar. The next one's length in bars or cycles is counted from where it ended, but the bar lines don't move.
- Swing goes by the bar and not by the pattern, so a hit on a pattern's first step can be swung. The loop boundary is an event of its own, and never moves.
- Among events that share a tick, the boundaries come first, then the patterns' hits, and then the fills' hits, each in the order given.
- Laying back a pattern that's already laid back replaces its amount.
- An amount below 0, or of a step or more, is refused when its section is added, even if the pattern has no hits. An amount that's only too much with swing is refused only if that drum is played on an off-beat step of that section. A hit that a fill covers isn't played.
- A lay-back is only reported if nothing else is wrong with the section. The refusal names the first pattern at fault, or else the first fill.
- A fill's hits are swung by their place in the bar. Fills don't count toward realigning or a cycle.
- A section is refused if a fill is longer than it, after any finishing of the bar, or if two fills with one name cover the same step, even with rests. The refusal names the first fill that's too long or overlaps an earlier one. If it's both, it's called too long.
- A section is refused if its length, or finishing its bar, would take it past the last tick. That's reported before anything about its fills.
- `Pattern.parse` also takes a capital X as a hit, and refuses anything but that, x and a dot.
- The folder is created if it's missing. Writing a song with no sections removes every section file.
- Only a file that's named exactly as `file_name` gives is removed. On a disk that ignores case, one that's been renamed to Section-002.drums stays, and `read_section` still finds it. `read_song` ignores it if it's past the song's end. The first section's file is removed however it's spelled, since it would otherwise be read as a song.
- A folder that's named like a section's file is never removed. `write` fails if the song needs that name, and `read_song` says that the file is missing.
- If a section's file is a symbolic link, `write` fails as denied, wherever the link leads. One that's numbered past the song's end is removed, and what it leads to is kept. `read_section` is denied a link that leads out of the folder.
- `read_song` refuses a song that doesn't start at tick 0, or whose files differ in their ticks per step. It counts a link past the song's end as a leftover, and fails if the folder itself is missing.
- The first file says which song the folder holds. So if that's the odd one out, the refusal names the second.
- Songs that differ in their grid, or in any name, pattern, fill, lay-back or length, are different songs, even if they sound the same. A length counts by its steps, and not by how it was asked for.
- The reader accepts CR LF. It refuses a file that's cut short, that has anything but empty lines after its end line, that doesn't end after it starts, that starts or ends between two steps, or whose ticks go backward or leave the section, and says on which line. A loop boundary that's both too early and between two steps is called out of order.
- A line is only empty if it's nothing but LF or CR LF. A second byte order mark, or one after an empty line, has the file refused, and one in a name is part of that name. A file with nothing but a mark and empty lines is cut short.

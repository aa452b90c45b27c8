# Notes

## Rules that must always hold
1. A pattern's loops begin exactly on the multiples of its length in ticks, however long the song is.
2. Swing delays only the off-beat steps of a bar, never its first, and never as far as the next step. Swing and a lay-back together never carry a played hit to the next step either: a section that would play one is refused.
3. I hear once each hit of my fills, and each hit of my patterns that no fill of the same name covers, and nothing else.
4. A section starts where the last one ended, and lasts the bars or the whole cycles that I asked for, or until its patterns first realign. One that finishes its bar ends on a bar line, less than a bar later than it would have.
5. The events in a file are in ascending tick order.
6. A file reads back as exactly the events that were written. After a write that succeeds, with nothing else changing the folder, so does the whole song, with exactly its sections.
7. Nothing is written outside the folder that I granted.
8. Whatever writes failed or overlapped, reading a whole song gives me all of one song that was written, or refuses. But a folder with no section files is an empty song, even after a first write that failed.
9. Neither a fill nor a lay-back ever adds, removes or moves a loop boundary, or changes where a section starts or ends. Laying a drum back never adds or drops a hit, or moves another drum's.
10. Every loop boundary that's read from a file, edited or not, is on a step.
11. Empty lines and a byte order mark never change what a file reads as.

## Other rules
These are the ones that neither SPEC.md nor README.md gives.

Building a song:
- Only CR and LF count as line breaks in a name. Other separators, such as U+2028, are allowed, so a reader has to split lines at LF alone.
- Sections may share a name.
- A fill's hits are swung by their place in the bar. Fills don't count toward realigning or a cycle.
- Laying back a pattern that's already laid back replaces its amount.
- An amount below 0, or of a step or more, is refused even if the pattern has no hits.
- A section that's too long is refused for that before anything about its fills, and a lay-back is only reported if nothing else is wrong.
- A refusal for fills names the first that's too long or overlaps an earlier one. If it's both, it's called too long. A refusal for a lay-back names the first pattern at fault, or else the first fill.

The folder:
- Only a file that's named exactly as `file_name` gives is removed. On a disk that ignores case, one that's been renamed to Section-002.drums stays, and `read_section` still finds it. `read_song` ignores it if it's past the song's end. The first section's file is removed however it's spelled, since it would otherwise be read as a song.
- If a folder is named like a section's file, `write` fails if the song needs that name, and `read_song` says that the file is missing.
- If a section's file is a symbolic link, `write` fails as denied, wherever the link leads. One that's numbered past the song's end is a leftover: `read_song` refuses it, and `write` removes it and keeps what it leads to. `read_section` is denied a link that leads out of the folder.
- `read_song` fails if the folder itself is missing, and refuses files that differ in their ticks per step.
- The first file says which song the folder holds. So if that's the odd one out, the refusal names the second.
- Songs that differ in their grid, or in any name, pattern, fill, lay-back or length, are different songs, even if they sound the same. A length counts by its steps, and not by how it was asked for.

Reading a file:
- A loop boundary that's both too early and between two steps is called out of order.
- A second byte order mark, or one after an empty line, has the file refused, and one in a name is part of that name. A file with nothing but a mark and empty lines is cut short.

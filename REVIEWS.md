# Reviews

## 2027-01-07, at f264e22
No bug found.

### What was tried
It was all done from a separate program that adds the package as README.md says, on a real disk.
- README.md's example and the demo.
- 6,000 random songs against a new model in Python, with 7,134 sections accepted and 10,822 refused. They had odd and even bars, each kind of length, fills, lay-backs at each edge, ticks near the largest Int, and names such as `end 5`, a space, NUL and U+2028. `events()`, live playback, the files read back and each refusal's text all agreed with it.
- 500 random songs with nothing laid back. They gave the same bytes as the build from before lay-backs.
- Files that were emptied, cut short, doubled, edited, or replaced by a link, a pipe or a folder. Also names that look like a section's, a song's folder inside another's, and a folder reached through a link.
- Three writers at once, with a reader and `remove_temps`, and 60 runs in which a writer was killed at a random time. No write failed from a race, and no read gave a mix.
- 5,000 sections, 300 drums with 300 fills, a pattern of a million steps, and fills around a rest of a trillion bars. Each was written and read back in about 2 s or less.

### Gaps for the owner to decide
README.md or NOTES.md names each of these, so none is counted as a bug.
1. **A lay-back that the ticket allows can be refused.** With 24 ticks to the step and swing 8, one bar of hat `x.xx.x.` laid back by 16 gets `:reaches_next_step`. The ticket only refuses amounts below 0, or of a step or more. This is the open question in NOTES.md.
2. **A new folder whose first write failed reads as an empty song.** Write 100 bars of kick `x` there under a limit of 1,000 bytes. The write fails, and `read_song` then gives no sections and no error, though nobody wrote an empty song. That follows "no section files is no sections", but it's an exception to rule 8.
3. **A slip in a hand edit can be read without warning.** `loop 480 kick` changed to `loop 479 kick` is read as a boundary off the grid. With the line break after it deleted, the hit is lost, and there's a drum called `kickhit 480 kick`. A doubled hit is read too, and so is a last section whose `end 1152` became `end 11520`. You only asked to allow deleting and moving hits.
4. **A harmless edit can be refused.** A blank line at the end, a missing last line break or a byte order mark, any of which an editor can leave, has the whole song refused as damaged. Writing it again mends that, but drops the hand edits without warning.
5. **A size limit is slow to stop a nearly silent section.** Under README.md's limit of 100 MB, patterns of 1,009, 1,013, 1,019 and 1,021 steps, with one hit each and played until realigned, took 13 s to fail. Patterns of 10,007, 10,009 and 10,037 steps took 164 s, and eight busy short ones 0.3 s. Few producers would have patterns that long.

# Reviews

## 2027-01-07, at f264e22
No bug found.

### What was tried
It was all done from a separate program that adds the package as README.md says, on a real disk.
- README.md's example and the demo.
- 6,000 random songs against a new model in Python, with 7,134 sections accepted and 10,822 refused. They had odd and even bars, each kind of length, fills, lay-backs at each edge, ticks near the largest Int, and names such as `end 5`, a space, NUL and U+2028. `events()`, live playback, the files read back and each refusal's text all agreed with it.
- 500 random songs with nothing laid back. They gave the same bytes as the build from before lay-backs.
- Files that were emptied, cut short, doubled, edited, or replaced by a link, a pipe or a folder. Also names that look like a section's, a song's folder inside another's, and a folder reached through a link.
- Three writers at once, with a reader and `remove_temps`, and 60 runs in which a writer was killed at a random time. No write failed from a race, and no read gave a mix.
- 5,000 sections, 300 drums with 300 fills, a pattern of a million steps, and fills around a rest of a trillion bars. Each was written and read back in about 2 s or less.

### Gaps for the owner to decide
README.md or NOTES.md names each of these, so none is counted as a bug.
1. **A lay-back that the ticket allows can be refused.** With 24 ticks to the step and swing 8, one bar of hat `x.xx.x.` laid back by 16 gets `:reaches_next_step`. The ticket only refuses amounts below 0, or of a step or more. This is the open question in NOTES.md.
2. **A new folder whose first write failed reads as an empty song.** Write 100 bars of kick `x` there under a limit of 1,000 bytes. The write fails, and `read_song` then gives no sections and no error, though nobody wrote an empty song. That follows "no section files is no sections", but it's an exception to rule 8.
3. **A slip in a hand edit can be read without warning.** `loop 480 kick` changed to `loop 479 kick` is read as a boundary off the grid. With the line break after it deleted, the hit is lost, and there's a drum called `kickhit 480 kick`. A doubled hit is read too, and so is a last section whose `end 1152` became `end 11520`. You only asked to allow deleting and moving hits.
4. **A harmless edit can be refused.** A blank line at the end, a missing last line break or a byte order mark, any of which an editor can leave, has the whole song refused as damaged. Writing it again mends that, but drops the hand edits without warning.
5. **A size limit is slow to stop a nearly silent section.** Under README.md's limit of 100 MB, patterns of 1,009, 1,013, 1,019 and 1,021 steps, with one hit each and played until realigned, took 13 s to fail. Patterns of 10,007, 10,009 and 10,037 steps took 164 s, and eight busy short ones 0.3 s. Few producers would have patterns that long.

## 2027-01-07, a second review, at 5aea260
No bug found. It looked where the review above didn't, and that review's five gaps are still open.

### What was tried
Apart from the release and the demos, it was all done from a separate program that adds the package, on a real disk.
- 2,840 runs in which one system call of a write or a read was made to fail, each call in turn, in four ways. Also the system's own limits on a file's size and on open files. Every write that succeeded read back, and no read gave a mix or a part of a song, or missed a leftover.
- 50,000 files with random damage, against a new reader in Python. The two accepted the same 5,613, with the same start, end and count of events, and nothing panicked.
- Four tasks of one program that each wrote and read one folder, one of them with an empty song. Also deadlines on writes and reads, and 4,000 reads while a link to the folder was switched between two songs. Each read gave one song or failed.
- Narrower grants: a size limit of exactly a file's size and one byte less, a grant of only some names, and a grant of a plain file or a broken link.
- Other files in the folder, with names that aren't UTF-8 or that hold a line break, and section numbers around 2^56 and 2^63.
- The demo's files from three earlier builds, alone and mixed with today's. Those in format 2 had today's bytes, and those in format 1 were only read one at a time.
- Forging or changing a `Song`, a `Section` or a `Pattern` from outside the package, which doesn't compile. `stet release` passes.
- 64 drums for 10,000 bars, with lay-backs or with 64 fills. That's 117 MB, which was written in about 1 s or less and in under 3 MB of memory. `read_song` took under 1 s and 545 MB. 20,000 sections took 11 s to write.

### Gaps for the owner to decide
None breaks a rule, so none is counted as a bug. They're numbered on from those above.

6. **A long write holds up the program's other tasks, and a deadline doesn't cut it short.** Patterns of 7, 11, 13, 16, 17 and 19 steps, each with a hit on every second step, were played until realigned, and written under a deadline of 100 ms. The write only failed as stopped after 1.4 s, and another task's sleep of 10 ms lasted as long. Under README.md's size limit, both took 0.5 s. A sequencer that plays live in one task and saves in another would stall. README.md says that writing takes time, but not this.
7. **Moving a hit by hand can have the song refused.** Write one bar of snare `....x...` and kick `x...`, in that order, and change `hit 96 snare` to `hit 101 snare`. The file is refused as damaged at the next line, `hit 96 kick`, unless the snare's line is moved below it too. That follows rule 5, but README.md's "if its ticks make sense" doesn't say so.
8. **Only the user who wrote a song can read it.** With a grant like README.md's, new section files have mode 0600, even under a umask of 022, so a player that runs as another user would be denied. That's the grant's default, which `new_files: :default` changes. README.md doesn't mention it.

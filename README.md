# polymeter
A Stet package that plays drum patterns of different lengths against each other, chains them into a song, and writes each section to a text file. A 7-step hi-hat over a 4-step kick and a 5-step clave drifts apart, and lines up again after 140 steps:

    kick   X...X...X...X...X...X...X...X...X...
    clave  X..x.X..x.X..x.X..x.X..x.X..x.X..x.X
    hi-hat X.xx.x.X.xx.x.X.xx.x.X.xx.x.X.xx.x.X

`stet run demo/main.stet` writes a song like that to tmp/song, reads it back and draws it.

## Using it
Add it to your program with `stet add PATH/TO/THIS/FOLDER drums/polymeter`. In your package.stet, put `may use files` below the package's entry, and `may edit song` in your `limits` block.

```stet
import drums/polymeter { Grid, Pattern, Song }
import grants

fn main() {
  kick = Pattern.parse("kick", "x...")
  clave = Pattern.parse("clave", "x..x.")
  hat = Pattern.parse("hi-hat", "x.xx.x.")
  snare = Pattern.parse("snare", "....x...")
  roll = Pattern.parse("snare", "x.xxxxxx")
  crash = Pattern.parse("crash", "x")

  var song = Song(Grid(ticks_per_step: 24, swing_ticks: 8))
  song.add("intro", [kick], :bars(8))

  // The whole drift is 140 steps. Four more reach the bar line, and the roll leads up to it.
  song.add("drift", [kick, clave, hat], :cycles(1), finishes_bar: true, fills: [:closing(roll)])

  // The snare sits 5 ticks behind the kick.
  song.add("chorus", [kick, snare.laid_back(5), hat], :bars(8), fills: [:opening(crash)])

  // A few long patterns can take billions of steps to realign, so limit the size of a file.
  folder = grants.writable("song").with_max_file_size(100_000_000)
  song.write(folder)

  clips = polymeter.read_song(folder.readable)
  Console.print("{clips[2].name} is at tick {clips[2].start_tick}")  // chorus is at tick 6528
}
```

| Call | What it does |
|-|-|
| `Grid(ticks_per_step, swing_ticks = 0, steps_per_bar = 16)` | Sets the song's timing. At 96 ticks to the quarter note, a sixteenth-note step is 24. Swing has to be less than a step. |
| `Pattern.parse(name, "x..x.")`, `Pattern(name, [true, false])` | Makes a pattern of hits and rests. |
| `pattern.laid_back(ticks)` | Returns the same pattern, with each hit played that many ticks late. It works for a fill too, as in `:closing(roll.laid_back(6))`. |
| `song.add(name, patterns, length, finishes_bar = false, fills = [])` | Adds a section that lasts `:bars(n)`, `:cycles(n)` or `:until_realigned`. With `finishes_bar`, it plays on to the next bar line, unless it ends on one anyway. |
| `:opening(pattern)`, `:closing(pattern)` | Makes a `Fill`, which plays the pattern's steps once, from the section's first step or up to its last. |
| `song.sections[i].events()` | Returns all of a section's events. Its `start_step` and `end_step` tell you its length first. |
| `song.sections[i].events_at(step)` | Returns one step's events in tick order, for live playback. It panics unless the step is in the section. |
| `song.write(folder)` | Saves the sections as section-001.drums, section-002.drums and so on, and removes any higher-numbered ones. |
| `read_song(folder.readable)` | Reads back every section in order, or refuses if the folder isn't one whole song. |
| `read_section(folder.readable, i)` | Reads back the file for `song.sections[i]`, which `file_name(i)` names. It can't tell which song that's from. |

Steps and ticks count from 0 at the start of the song, and every pattern follows that clock. A new section doesn't restart its patterns, and `:until_realigned` plays to the next step on which they all begin a loop. That can be soon, so to hear the whole drift, use `:cycles`. A cycle is the least common multiple of the patterns' lengths, and they're counted from the section's start. Bar lines fall on the multiples of the bar's length, wherever sections begin or end. A step is off-beat if its place in its bar, counted from 0, is odd. So a downbeat is never swung, and hits on the same step sound together, unless they're laid back by different amounts.

On the steps that it covers, its rests included, a fill takes the place of the section's pattern with the same name, if there is one. That pattern keeps its loop boundaries, and a fill has none. A closing fill ends where the section does, after any finishing of the bar. A section is refused with `:fill_too_long(name)` if a fill is longer than it, and with `:overlapping_fills(name)` if two with one name cover the same step. For a count-in, give a section fills and no patterns, and measure it in bars.

A lay-back moves a drum's hits on every step, on top of any swing, and leaves its loop boundaries alone. A fill has its own amount. `song.add` refuses an amount that's negative, or a whole step or more, with `:bad_lay_back(name)`. A hit also has to come before the next step, so it refuses with `:reaches_next_step(name)` if a drum is played on an off-beat step, and its amount and the swing add up to a step or more. With 24 ticks to the step and swing 8, any drum can be laid back by 15, and one that's only played on the beat by 23.

Writing and `events()` take time for each step that has events, and more if there are many patterns or fills. They skip a silence after its first 8 steps, however long it is. Writing holds one step in memory at a time, and a list of each pattern's and fill's hits. `events()` and `read_section` hold a whole section, and `read_song` a whole song.

## Saving while you play
A plain `song.write` holds up your program's other tasks, and a deadline doesn't cut it short. Inside `cores.without_blocking`, they run during each call on a file, and a deadline stops the save promptly. The package needs no more permission for that.

```stet
import cores
import drums/polymeter { Song }
import file_changes
import grants
import tasks

// `folder` is the grant for `path`. The deadline can be `forever`.
fn save(song: Song, path: Path, folder: grants.Writable, deadline: Duration) {
  tasks.limit_waits(deadline, () => cores.without_blocking(() => {
    song.write(folder)
    _ = file_changes.remove_temps(path)  // This clears up after any earlier save that was stopped.
  }))
}
```

Call it from one task while another plays. Start those tasks outside `without_blocking`, or their calls on files will block again. The work between two calls on a file still isn't interrupted. That's a few milliseconds for an ordinary song, but can reach 200 ms with 300 nearly silent patterns, or with patterns of 50 million steps.

A save that a deadline or a cancel stops fails with `cores.Interrupted`, and leaves behind what a killed write does:
- Each section's file is whole, and is either the old one or the new one. The folder reads as the old song if no file had been replaced, and as the new one if the write had done all its work. In between, `read_song` refuses it until you save again.
- The section that was being written can be left as a hidden file, which `read_song` ignores, and the next `save` that succeeds removes.
- If the failure's `may_have_changed` is true, the last call on a file may still take effect afterward. On a disk that has stalled, that can be after a later save, and `read_song` may then refuse the folder.

## When a write goes wrong
Each file is replaced all at once, but a song isn't. A write that fails or is killed, or two at once, can leave files from two songs, and a read during a write can meet both. `read_song` then fails with a `SongError`. Its `file` is the first that's missing, is damaged or doesn't belong with those before it, and its `problem` says which. Writing the song again mends the folder, but replaces any hand edits. A file that's there but can't be read fails with an `io.Error` that names it.

A folder with no section files reads as a song with no sections. That includes a new folder whose first write hasn't saved a section.

A write that's killed leaves a hidden file, such as `.section-001.drums.dabf5ab01e9f8719.saving~`, as large as what had been written. `read_song` ignores it, and clearing it up is your program's job. Import `file_changes`, and call `file_changes.remove_temps("song")` with the folder's path, at startup or after a write. That leaves a save that's still running alone, and fails if the folder is missing.

## The file format
    polymeter 2
    song 752271e4a3ab27c4ec1d280cd00435c2e7690329bdb9f7995005433a286d8f88
    section-count 2
    section-number 2
    section verse 1
    ticks-per-step 24
    start 96
    loop 96 kick
    hit 96 kick
    hit 128 open hat
    loop 144 open hat
    hit 144 open hat
    end 192

A file is UTF-8, and every line ends with a line break. `song` is the same in all of a song's files. It's a SHA-256 digest of the song's grid, sections, patterns, fills and lay-backs, so writing the same song twice gives the same bytes. `section-number` counts from 1 to `section-count`. `loop` marks where a pattern begins a loop, and is never swung. `hit` is a note, with its swing and lay-back applied. Each has a tick, and then the pattern's or the fill's name, which is the rest of the line. `end` is the first tick after the section.

A file that begins `polymeter 1` lacks the next three lines. `read_section` still reads it, but `read_song` can't tell whose it is, and says to write the song again.

## Editing a file by hand
You can delete or move a file's hits by hand, and it's still read, alone or in its song. But its ticks have to ascend, so a moved hit's line may have to move too. To play this snare 5 ticks later, put its line below the kick's:

    As written        Refused           Read
    loop 96 kick      loop 96 kick      loop 96 kick
    hit 96 snare      hit 101 snare     hit 96 kick
    hit 96 kick       hit 96 kick       hit 101 snare

The refusal gives the first line whose tick goes backward. Here that's the kick's hit, and not the line that you changed.

A hit may fall on any tick of its section, but a file with a loop boundary between two steps is refused as damaged, with `:between_steps` and that line's number.

One byte order mark at the very start of a file is ignored, and so are empty lines anywhere, whether they end in LF or CR LF. A line with a space on it isn't empty. A refusal's line number counts empty lines, as your editor does. The end line still needs its line break, since a file without one may have been cut short.

Some slips can't be told from a real song, and are read with no warning. Among them are a boundary that's moved by whole steps, a doubled hit, a last section that's made longer, and two lines that are joined into one long name.

**A write replaces hand edits,** with no warning. So to keep your edits to a damaged file, mend the line that its refusal gives, and don't write the song again.

## What's proved
These hold for every song whose ticks fit in an Int.

Playing:
- A pattern has a loop boundary on each multiple of its length in ticks that falls in its section, and nowhere else. That holds under a fill too, and a fill has none of its own.
- Each hit of a fill is played once. So is each hit of a pattern, unless a fill with its name covers that step. Nothing else is played.
- A hit is late by its own pattern's or fill's lay-back, and by the swing too if it's off-beat. It always comes before the next step. Nothing on a bar's first step is swung.
- Changing a section's lay-backs adds and drops no hit, and moves no loop boundary and no other drum's hit. A new pattern isn't laid back.
- A section's events are in ascending tick order. Among those that share a tick, the boundaries come first, then the patterns' hits, and then the fills' hits, each in the order given.
- `events()` is what `events_at` gives for each step in turn.
- The walk that `events()` and `write` use tries at most 9 steps to reach the next one with events.

Building a song:
- Each section starts where the last one ended, and lasts the bars or cycles that were asked for, or until its patterns first realign. One that finishes its bar ends on a bar line, less than a bar later than it would have. Fills and lay-backs never change where it starts or ends.
- A refusal leaves the song as it was. `song.add` refuses a section if, and only if:
  - its name is empty or has a line break, or two of its patterns share a name
  - it has less than one bar or cycle, or has no patterns and isn't measured in bars
  - it would end past the last tick that an Int can hold
  - a fill is longer than it, or two fills with one name cover the same step
  - a lay-back is negative, is a step or more, or would carry a hit that's played to the next step
- `Pattern.parse` makes one step of each x, X or dot. It refuses any other symbol, no steps at all, or a name that's empty or has a line break, and nothing else.

Writing and reading:
- A section's text reads back as exactly its name, ticks per step, start, end and events. It doesn't hold the swing, the bar length, the patterns, the fills or the lay-backs.
- When `write` succeeds, it has saved each section to its own file, marked with the song's id, the section's number and the count of sections. It has also removed each section file that it found past the song's end, even if the song is empty.
- `write` never saves or removes any other file, and never removes what it finds to be a folder. No file's name has a slash.
- `read_section` reads the file for the index that it's given, in either version of the format. It sets no size limit beyond the grant's.
- `read_song` never gives a mix of songs or a part of one, even if files are swapped as it reads. It only gives no sections if it found no section file. This supposes that the files are as `write` saved them, and that different songs have different ids.
- If a song's files are all in place as `write` saved them, and can be read, `read_song` gives exactly that song or fails with an `io.Error`. But it always refuses if it finds a section file past the song's end.
- Even an edited file is only read if its events are in order and inside its section, that section is one or more whole steps of the grid, and every loop boundary is on a step. The sections that `read_song` gives always start at tick 0 and join up.

The proofs about files stop at the calls to the grant. They don't cover what the disk then holds, or the hidden file that the grant saves through. These are only tested:
- That a section's text is handed to its save unchanged, and is what a later read finds. The tests include a chain of 1,001 sections, and on a real disk, a section of 1.7 million events.
- That `write` and `read_song` have no `io.Error` when the disk works, and that `write` creates a missing folder.
- That a file stays whole through a crash, a failing disk, a second writer or a reader, and that writing again mends the song.
- That `write` and `read_song` work together on a disk: after a write that succeeds, the song reads back, and after failed or overlapping ones, it's all of one song or is refused.
- That songs which differ, even just in their fills or lay-backs, have different ids, which also rests on SHA-256.
- That the same song gives the same bytes, and that one with nothing laid back has the bytes that earlier versions wrote.
- That the files' names and format are the ones above, that a file which is cut short or has anything but empty lines after its end line is refused, and that `read_song` refuses a `polymeter 1` file.
- That empty lines and a byte order mark never change what a file reads as, or why it's refused.
- Which error each mistake gets, and which file, pattern or fill a refusal names.
- That the `save` above lets another task keep waking, that a deadline stops it promptly, and that the folder is then one song or is refused. The test on a real disk saves a drift of 5 million steps.
- That skipping a silence is quick, however long it is, and that a lay-back is checked at once, however long its section is.
- That a size limit stops a write, however long or silent the section is.

The tests also compare whole songs with a drum machine that counts ticks one by one.

Staying inside the folder is checked at run time by the grant, which is the package's only way to reach files. The tests try it with links in the folder that lead out of it, on a fake disk and a real one. That `events_at` is given one of its section's steps is checked at run time too.

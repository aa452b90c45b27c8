# polymeter
polymeter is a Stet package for sequencer tools. It plays drum patterns of different lengths against each other, chains them into a song, and writes each section of the song to a text file. Every loop begins on its exact tick, however long the song is.

For example, a 7-step hi-hat over a 4-step kick and a 5-step clave drifts apart, and lines up again after 140 steps. Here an x is a hit, and a capital X begins a loop:

    kick   X...X...X...X...X...X...X...X...X...
    clave  X..x.X..x.X..x.X..x.X..x.X..x.X..x.X
    hi-hat X.xx.x.X.xx.x.X.xx.x.X.xx.x.X.xx.x.X

To see a whole song drawn like that, run `stet run demo/main.stet` in this folder.

## Your first song
Make a program, and add the package to it:

    stet new beats tool empty
    cd beats
    stet add PATH/TO/THIS/FOLDER drums/polymeter

Add two lines to its package.stet. `may edit song` lets your program write to the folder called song, and `may use files` lets the package use a folder that you hand it.

    limits src/main.stet
      may run nothing
      may edit song

    package drums/polymeter sha384:…
      may use files

Put this in src/main.stet. It plays the three patterns until they line up again, saves that, and reads it back.

```stet
import drums/polymeter { Grid, Pattern, Song, read_song }
import grants

fn main() {
  kick = Pattern.parse("kick", "x...")
  clave = Pattern.parse("clave", "x..x.")
  hat = Pattern.parse("hi-hat", "x.xx.x.")

  var song = Song(Grid(ticks_per_step: 24, swing_ticks: 8))
  song.add("drift", [kick, clave, hat], :until_realigned)

  // A few long patterns can take billions of steps to realign, so limit the size of a file.
  folder = grants.writable("song").with_max_file_size(100_000_000)
  song.write(folder)

  for clip in read_song(folder.readable) {
    Console.print("{clip.name} has {clip.events.size} events, and ends at tick {clip.end_tick}")
  }
}
```

`stet run` writes song/section-001.drums, and prints:

    drift has 254 events, and ends at tick 3360

The rest of this page is for looking things up: [the calls](#the-calls), [building a song](#building-a-song), [saving and reading](#saving-and-reading), [the file format](#the-file-format), [editing a file by hand](#editing-a-file-by-hand), [time and memory](#time-and-memory), [what's proved](#whats-proved) and [what's only tested](#whats-only-tested).

## The calls
| Call | What it does |
|-|-|
| `Grid(ticks_per_step, swing_ticks = 0, steps_per_bar = 16)` | Sets the song's timing. |
| `Pattern.parse(name, "x..x.")`, `Pattern(name, [true, false])` | Makes a pattern. An x or an X is a hit, and a dot is a rest. |
| `pattern.laid_back(ticks)` | Returns the same pattern, with each hit played that many ticks late. |
| `:opening(pattern)`, `:closing(pattern)` | Makes a `Fill`, which plays once at the start or the end of a section. |
| `Song(grid)` | Starts a song with no sections. |
| `song.add(name, patterns, length, finishes_bar = false, fills = [])` | Adds a section to the end of the song. |
| `song.sections[i].events()` | Returns all of a section's events. Its `start_step` and `end_step` tell you its length first. |
| `song.sections[i].events_at(step)` | Returns one step's events, for live playback. It panics unless the step is in the section. |
| `song.write(folder)` | Saves each section to a file of its own. |
| `read_song(folder.readable)` | Reads back every section in order, or refuses if the folder isn't one whole song. |
| `read_section(folder.readable, i)` | Reads back the file for `song.sections[i]`, which `file_name(i)` names. It can't tell which song that's from. |

## Building a song
### Steps, ticks and swing
A pattern is a row of steps, and a step lasts a whole number of ticks. At 96 ticks to the quarter note, a sixteenth-note step is 24. Steps and ticks count from 0 at the start of the song.

Swing makes the hits on off-beat steps late by `swing_ticks`, which has to be less than a step. A step is off-beat if its place in its bar, counted from 0, is odd. That goes by the bar and not by the pattern, so a downbeat is never swung, but a hit on a pattern's first step can be.

### Events
A section plays two kinds of event, each with a tick and a drum's name. A `:hit` is a note. A `:loop_start` is a loop boundary, which marks where a pattern begins a loop. It makes no sound, and is never swung.

Events come in tick order. Among those that share a tick, the boundaries come first, then the patterns' hits, and then the fills' hits, each in the order given.

### How long a section lasts
| Length | The section plays |
|-|-|
| `:bars(n)` | That many bars. With no patterns, it's a rest. |
| `:cycles(n)` | That many cycles, counted from its start. A cycle is the least common multiple of the patterns' lengths, such as 140 steps for 7, 4 and 5. |
| `:until_realigned` | Up to the next step on which all of its patterns begin a loop. |

Every pattern follows the song's clock, so a new section doesn't restart it, and one that enters late comes in partway through its loop. That can make `:until_realigned` very short: after 26 bars, 7 over 4 over 5 realigns in 4 steps. To hear the whole drift wherever it starts, use `:cycles(1)`.

A section can end in the middle of a bar. The next one starts right there, and the bar lines don't move. With `finishes_bar: true`, a section plays on to the next bar line, unless it ends on one anyway.

### Fills
A fill plays a pattern's steps once. An opening fill starts on the section's first step, and a closing fill ends on its last, after any finishing of the bar.

If the section has a pattern with the same name, the fill takes its place on every step that it covers, its rests included. That pattern keeps its loop boundaries, and a fill has none of its own. For a count-in, give a section fills and no patterns, and measure it in bars.

### Laying a drum back
A lay-back makes a drum's hits late on every step, on top of any swing, and leaves its loop boundaries alone. A fill has its own amount, as in `:closing(roll.laid_back(6))`.

A hit still has to come before the next step. With 24 ticks to the step and swing 8, any drum can be laid back by 15, and one that's only played on the beat by 23.

### A whole song
This song has three sections, two fills and a lay-back.

```stet
import drums/polymeter { Grid, Pattern, Song }
import grants

fn main() {
  kick = Pattern.parse("kick", "x...")
  clave = Pattern.parse("clave", "x..x.")
  hat = Pattern.parse("hi-hat", "x.xx.x.")
  snare = Pattern.parse("snare", "....x...")
  roll = Pattern.parse("snare", "x.xxxxxx")
  crash = Pattern.parse("crash", "x")

  var song = Song(Grid(ticks_per_step: 24, swing_ticks: 8))
  song.add("intro", [kick], :bars(8))

  // The whole drift is 140 steps. Four more reach the bar line, and the roll leads up to it.
  song.add("drift", [kick, clave, hat], :cycles(1), finishes_bar: true, fills: [:closing(roll)])

  // The snare sits 5 ticks behind the kick.
  song.add("chorus", [kick, snare.laid_back(5), hat], :bars(8), fills: [:opening(crash)])

  // A few long patterns can take billions of steps to realign, so limit the size of a file.
  folder = grants.writable("song").with_max_file_size(100_000_000)
  song.write(folder)

  clips = polymeter.read_song(folder.readable)
  Console.print("{clips[2].name} is at tick {clips[2].start_tick}")  // chorus is at tick 6528
}
```

### When a section is refused
`song.add` fails with one of these, and leaves the song as it was.

| `SectionError` | Why |
|-|-|
| `:bad_name` | The section's name is empty or has a line break. The same goes for a pattern's name, when it's made. |
| `:repeated_pattern(name)` | Two of its patterns share a name. |
| `:no_bars`, `:no_cycles` | It has less than one bar or cycle. |
| `:nothing_to_realign` | It has no patterns, and isn't measured in bars. |
| `:too_long` | It would end past the last tick that an Int can hold. |
| `:fill_too_long(name)` | A fill is longer than the section. |
| `:overlapping_fills(name)` | Two fills with one name cover the same step, even with rests. |
| `:bad_lay_back(name)` | A lay-back is negative, or is a whole step or more. |
| `:reaches_next_step(name)` | A drum is played on an off-beat step, and its lay-back and the swing add up to a step or more. A hit that a fill covers isn't played. |

## Saving and reading
`song.write` saves the sections as section-001.drums, section-002.drums and so on, and creates the folder if it's missing. It removes any section files with higher numbers, so a song with no sections removes them all. It leaves other files alone, and never removes a folder.

Reading gives a `Clip` for each section, which has its name, its ticks per step, its start and end ticks and its events. The files don't hold the swing, the bar length, the patterns, the fills or the lay-backs, so you can't get the `Song` itself back.

### Who can read the files
New section files can only be read by the user who wrote them, unless the grant says `new_files: :default`. So if your player runs as another user, grant the folder with `grants.writable("song", new_files: :default)`. The files then get the same permissions as your program's other new files.

### When a write goes wrong
Each file is replaced all at once, but a song isn't. A write that fails or is killed, or two at once, can leave files from two songs, and a read during a write can meet both.

`read_song` then fails with a `SongError`. Its `file` is the first that's missing, is damaged or doesn't belong with those before it, and its `problem` says which. Writing the song again mends the folder, but replaces any hand edits. A file that's there but can't be read fails with an `io.Error` that names it.

A folder with no section files reads as a song with no sections. That includes a new folder whose first write failed before it saved a section.

A write that's killed leaves a hidden file, such as `.section-001.drums.dabf5ab01e9f8719.saving~`, as large as what had been written. `read_song` ignores it, and clearing it up is your program's job. Import `file_changes`, and call `file_changes.remove_temps("song")` with the folder's path, at startup or after a write. That leaves a save that's still running alone, and fails if the folder is missing.

### Saving while you play
A plain `song.write` holds up your program's other tasks, and a deadline doesn't cut it short. Inside `cores.without_blocking`, they run during each call on a file, and a deadline stops the save promptly. The package needs no more permission for that.

```stet
import cores
import drums/polymeter { Song }
import file_changes
import grants
import tasks

// `folder` is the grant for `path`. The deadline can be `forever`.
fn save(song: Song, path: Path, folder: grants.Writable, deadline: Duration) {
  tasks.limit_waits(deadline, () => cores.without_blocking(() => {
    song.write(folder)
    _ = file_changes.remove_temps(path)  // This clears up after any earlier save that was stopped.
  }))
}
```

Call it from one task while another plays. Start those tasks outside `without_blocking`, or their calls on files will block again. The work between two calls on a file still isn't interrupted. That's a few milliseconds for an ordinary song, but can reach 200 ms with 300 nearly silent patterns, or with patterns of 50 million steps.

A save that a deadline or a cancel stops fails with `cores.Interrupted`, and leaves behind what a killed write does:
- Each section's file is whole, and is either the old one or the new one. The folder reads as the old song if no file had been replaced, and as the new one if the write had done all its work. In between, `read_song` refuses it until you save again.
- The section that was being written can be left as a hidden file, which `read_song` ignores, and the next `save` that succeeds removes.
- If the failure's `may_have_changed` is true, the last call on a file may still take effect afterward. On a disk that has stalled, that can be after a later save, and `read_song` may then refuse the folder.

## The file format
    polymeter 2
    song 752271e4a3ab27c4ec1d280cd00435c2e7690329bdb9f7995005433a286d8f88
    section-count 2
    section-number 2
    section verse 1
    ticks-per-step 24
    start 96
    loop 96 kick
    hit 96 kick
    hit 128 open hat
    loop 144 open hat
    hit 144 open hat
    end 192

A file is UTF-8, and every line ends with a line break. The package writes LF, and reads CR LF too.

| Line | What it holds |
|-|-|
| `polymeter` | The version of the format. |
| `song` | The song's id, which is the same in all of its files. It's a SHA-256 digest of the song's grid, sections, patterns, fills and lay-backs, so writing the same song twice gives the same bytes. |
| `section-count`, `section-number` | How many sections the song has, and which this is, counted from 1. |
| `section` | The section's name. |
| `ticks-per-step` | How long a step is. |
| `start`, `end` | The section's first tick, and the first tick after it. |
| `loop` | A loop boundary's tick, and then its pattern's name, which is the rest of the line. |
| `hit` | A hit's tick, with its swing and lay-back applied, and then its pattern's or its fill's name. |

A file that begins `polymeter 1` lacks the next three lines. `read_section` still reads it, but `read_song` can't tell whose it is, and says to write the song again.

## Editing a file by hand
**A write replaces hand edits,** with no warning. So to keep your edits to a damaged file, mend the line that its refusal gives, and don't write the song again.

### Moving a hit
You can delete or move a file's hits by hand, and it's still read, alone or in its song. But its ticks have to ascend, so a moved hit's line may have to move too. To play this snare 5 ticks later, put its line below the kick's:

    As written        Refused           Read
    loop 96 kick      loop 96 kick      loop 96 kick
    hit 96 snare      hit 101 snare     hit 96 kick
    hit 96 kick       hit 96 kick       hit 101 snare

The refusal gives the first line whose tick goes backward. Here that's the kick's hit, and not the line that you changed.

### What's refused
A damaged file is refused with the number of the line that shows it. Apart from a line that's malformed, these count as damage:
- Its ticks go backward or leave the section, or it doesn't end after it starts.
- Its start, its end or a loop boundary falls between two steps, which is `:between_steps`. A hit may fall on any tick of its section.
- It's cut short. Even the end line needs its line break, since a file without one may have lost more.
- It has anything but empty lines after its end line.

`read_song` also refuses a song that doesn't start at tick 0, or whose sections don't join up.

### What's ignored
Empty lines are ignored anywhere, whether they end in LF or CR LF, and so is one byte order mark at the very start of a file. A line with a space on it isn't empty. A refusal's line number counts empty lines, as your editor does.

### What isn't noticed
Some slips can't be told from a real song, and are read with no warning. Among them are a boundary that's moved by whole steps, a doubled hit, a last section that's made longer, and two lines that are joined into one long name.

## Time and memory
Writing and `events()` take time for each step that has events, and more if there are many patterns or fills. They skip a silence after its first 8 steps, however long it is.

Writing holds one step in memory at a time, and a list of each pattern's and fill's hits. `events()` and `read_section` hold a whole section, and `read_song` holds a whole song.

## What's proved
Stet's prover shows that these hold for every song that the package accepts.

**Loops never drift.** A pattern has a loop boundary on each multiple of its length in ticks that falls in its section, and nowhere else, even under a fill.

**You hear what you wrote, and nothing else.** Each hit of a fill is played once. So is each hit of a pattern, unless a fill takes its place. `Pattern.parse` makes one step of each symbol, and refuses a mistyped one.

**Hits are on time.** A hit is late by just its lay-back, and by the swing if it's off-beat, and it always comes before the next step. A downbeat is never swung. Laying a drum back adds and drops no hit, and moves nothing else.

**Events are in order,** as [Events](#events) describes, and live playback gives the same ones as `events()`. A long silence is skipped, and isn't tried step by step.

**Sections have the length that you asked for.** Each starts where the last one ended, and fills and lay-backs never change where it starts or ends. A section is refused if, and only if, [one of the reasons above](#when-a-section-is-refused) applies, and a refusal leaves the song as it was.

**What's written reads back.** A section's text reads back as exactly its name, ticks and events, in either version of the format, and at any size that your grant allows.

**A write only touches section files.** One that succeeds has saved each section to its own file, and has removed each section file that it found past the song's end. It never saves or removes any other file, or removes what it finds to be a folder.

**You never read a mix of songs, or a part of one,** even if files are swapped during the read. `read_song` only gives an empty song if it found no section file, and always refuses if it finds one past the song's end. Otherwise, if a song's files are all in place and can be read, it gives that song, or fails with an `io.Error`. This supposes that the files are as `write` saved them, and that different songs have different ids.

**Even an edited file makes sense if it's read.** Its events are in order and inside its section, and its start, its end and its loop boundaries are on steps. The sections that `read_song` gives start at tick 0 and join up.

## What's only tested
The proofs about files stop at the calls to your grant. They don't cover what the disk then holds, or the hidden file that the grant saves through. So tests are all that show these:
- A section's text reaches the disk unchanged, and a song that was written reads back. The tests include a chain of 1,001 sections, and a section of 1.7 million events on a real disk.
- `write` and `read_song` have no `io.Error` when the disk works, and `write` creates a missing folder.
- A file stays whole through a crash, a failing disk, a second writer or a reader. The folder is then all of one song or is refused, and writing again mends it.
- A size limit stops a write, however long or silent the section is.
- The `save` above lets another task keep waking, a deadline stops it promptly, and the folder is then one song or is refused.

These are only tested too:
- Songs that differ, even just in their fills or lay-backs, have different ids. That also rests on SHA-256.
- The same song always gives the same bytes, and one with nothing laid back has the bytes that earlier versions wrote.
- The files have the names and the format above. A file that's cut short or has more after its end line is refused, and `read_song` refuses a `polymeter 1` file.
- Empty lines and a byte order mark never change what a file reads as, or why it's refused.
- Each mistake gets the right error, which names the right file, pattern or fill.
- Skipping a silence and checking a lay-back are quick, however long the section is.
- Whole songs match a drum machine that counts ticks one by one.

Two rules are checked as your program runs. The grant, which is the package's only way to reach files, keeps it inside your folder, and the tests try that with links that lead out. `events_at` checks that its step is in the section.

## Working on the package
polymeter.stet has the public calls, and the modules in src/ do the work. proved.stet states what a listener can rely on, and NOTES.md has the rules that must always hold. To check a change, run `stet prove --thorough`, and then `stet test --thorough --scripts`.

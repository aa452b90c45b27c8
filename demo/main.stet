// Layers a 7-step hi-hat over a 4-step kick and a 5-step clave, and writes the song to tmp/song.
// Then it reads the song back and draws it.
import grants
import polymeter { Clip, Grid, Pattern, Song }

const steps_per_row = 70

fn compose() -> Song {
  kick = Pattern.parse("kick", "x...")
  clave = Pattern.parse("clave", "x..x.")
  hat = Pattern.parse("hi-hat", "x.xx.x.")

  var song = Song(Grid(ticks_per_step: 24, swing_ticks: 8))
  song.add("drift", [kick, clave, hat], :until_realigned)
  song.add("breakdown", [clave, hat], :bars(2))
  song.add("outro", [kick, hat], :until_realigned)
  song
}

// Draws a lane for each pattern. An x is a hit, and a loop begins at an X, or at a | if its first
// step is a rest.
fn draw(clip: Clip) {
  steps = (clip.end_tick - clip.start_tick) / clip.ticks_per_step
  var lanes = Map<Text, List<u8>>()
  for event in clip.events {
    edit lane = lanes.get_or_insert_by(event.pattern, () => List<u8>.filled(steps, '.'))
    step = (event.tick - clip.start_tick) / clip.ticks_per_step
    lane[step] = match event.kind {
      :loop_start => '|'
      :hit => if lane[step] == '|' { 'X' } else { 'x' }
    }
  }

  Console.print("{clip.name}: ticks {clip.start_tick} to {clip.end_tick}")
  for first in 0..steps by steps_per_row {
    for name, lane in lanes {
      Console.print("  {name.pad_end(7)}{lane[first..].first_items(steps_per_row).utf8_lossy()}")
    }

    Console.print("")
  }
}

fn main() {
  song = compose()
  folder = grants.writable("tmp/song")
  song.write(folder)
  for clip in polymeter.read_song(folder.readable) { draw(clip) }
}

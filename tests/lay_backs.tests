import codec
import grants { fake_folder }
import polymeter { Pattern, Song }
import sha256
import system { FakeDisk }
import ./helpers { empty_song, hat, kick, trio }

with Fs, Disk, FileInfo, FileControl = FakeDisk.new()

fn snare() -> Pattern { Pattern.parse("snare", "....x...") }
fn roll() -> Pattern { Pattern.parse("snare", ".xxx") }
fn crash() -> Pattern { Pattern.parse("crash", "x") }

// The contents of the song's files, one after another.
fn bytes_of(song: Song) -> List<u8> {
  song.write(fake_folder())
  Fs.files.keys().sorted().flat_map(name => fake_folder().readable.read(name))
}

test "a song with no amounts has the bytes that it had before drums could be laid back" {
  var song = empty_song()
  song.add("drift", trio(), :cycles(1), fills: [:opening(crash())])
  song.add("verse", [kick(), snare(), hat()], :bars(2), fills: [:closing(roll())])
  expect codec.hex(sha256.sha256(bytes_of(song)))
    == "8d2a074fdd03e6bd2b7f3f183d2e237e313fc614aa0f14e5a6c59892700fae6b"
}

// Names, saves, reads and removes the files that hold a song's sections.

import grants
import io
import system
import ./identity { Place }
import ./reading { FormatError, SectionFile }
import ./section { Section }
import ./writing

// A section's own name is left out, since it could hold a slash, or be used twice.
pub fn file_name(index: Size) -> Text { "section-{(index + 1).zero_pad(3)}.drums" }

// Undoes `file_name`. It's none for any other file, even one such as section-1.drums.
fn index_of_file(found: Str) -> Size? {
  claim if result is some(index) { found == file_name(index) }
  claim every index: Size {
    if found == file_name(index) { result == index }
  }

  number = try found.strip_prefix("section-")?.strip_suffix(".drums")?.to_int()
  if number < 1 { return none }
  index = try Size.of(number - 1)
  if found == file_name(index) { index } else { none }
}

// The indexes from `first` on whose names the folder lists.
pub fn listed_from(folder: grants.Readable, first: Size) -> List<Size> fails io.Error {
  claim never uses files except [grants.Readable.list_names]
  claim before grants.Readable.list_names(_, place) { place == "." }
  claim if succeeds {
    last grants.Readable.list_names returned names and every index: Size {
      result.has(index) == (index >= first and names.has(file_name(index)))
    }
  }

  var indexes = List<Size>()
  names = folder.list_names(".")
  for at, found in names {
    invariant every index: Size {
      indexes.has(index) == (index >= first and names[..at].has(file_name(index)))
    }

    if index_of_file(found) is some(index) and index >= first { indexes.push(index) }
  }

  indexes
}

// What has a section's name in the folder. A link counts as a file, even if it leads to a folder or
// nowhere.
pub type Entry = nothing | file | folder

pub fn entry_at(folder: grants.Readable, index: Size) -> Entry fails io.Error {
  claim never uses files except [grants.Readable.stat]
  claim before grants.Readable.stat(_, asked) { asked == file_name(index) }
  claim if succeeds {
    last grants.Readable.stat returned stat
      and (result == :nothing) == (stat is none)
      and (result == :folder) == (stat?.kind == :folder)
  }

  stat = folder.stat(file_name(index)) else return :nothing
  if stat.kind == :folder { :folder } else { :file }
}

pub fn save_section(folder: grants.Writable, index: Size, place: Place, saved: Section)
    fails io.Error {
  // It makes one save, to that section's file, and only succeeds if all of its text was saved.
  claim never uses files except [grants.Writable.save_with]
  claim grants.Writable.save_with.calls.size == 1 and writing.write.calls.size <= 1
  claim before grants.Writable.save_with(_, file, _) { file == file_name(index) }
  claim if succeeds {
    grants.Writable.save_with returned _
      and any writing.write returned text { text == writing.file_bytes(place, saved) }
  }

  folder.save_with(file_name(index), add => { _ = writing.write(place, saved, add) })
}

// Removes the files for the sections from the index `first` on. A folder with such a name isn't a
// section, so it's left alone.
pub fn remove_sections(folder: grants.Writable, first: Size) fails io.Error {
  // No other file is touched.
  claim never uses files except [listed_from, entry_at, grants.Writable.remove]
  claim before grants.Writable.remove(_, removed, _) {
    any entry_at(_, index) returned entry {
      index >= first and removed == file_name(index) and entry != :folder
    }
  }

  // None that the folder lists is left.
  claim before listed_from(_, from) { from == first }
  claim if succeeds {
    last listed_from returned indexes and every index in indexes { is_cleared(index) }
  }

  // `read_song` looks for the first file by name, so it has to go even if a disk that ignores case
  // would list it as Section-001.drums.
  if first == 0 { remove_section(folder, 0) }

  for index in listed_from(folder.readable, first) { remove_section(folder, index) }
}

fn remove_section(folder: grants.Writable, index: Size) fails io.Error {
  if entry_at(folder.readable, index) != :folder { folder.remove(file_name(index)) }
}

spec fn is_cleared(cleared: Size) -> Bool {
  grants.Writable.remove(name: file_name(cleared)) returned _
    or entry_at(index: cleared) returned :folder
}

pub fn read_file(folder: grants.Readable, index: Size) -> SectionFile fails io.Error | FormatError {
  // It reads that section's file and no other, and the only limit on its size is the grant's.
  claim never uses files except [grants.Readable.read]
  claim grants.Readable.read.calls.size == 1
  claim before grants.Readable.read(_, file, max_bytes) {
    file == file_name(index) and max_bytes == system.no_limit
  }

  // If the file holds a section's text, in either version, the result is that section and its
  // place.
  claim every grants.Readable.read returned bytes {
    every place: Place? {
      every written: Section {
        if bytes == writing.file_bytes(place, written) {
          succeeds and result.place == place and result.clip.is_copy_of(written)
        }
      }
    }
  }

  // Whatever it holds, its ticks make sense.
  claim if succeeds { grants.Readable.read returned _ }
  claim if succeeds { result.clip.is_well_formed() }

  reading.parse(folder.read(file_name(index)))
}

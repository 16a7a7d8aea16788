// The file that a game is kept in. This is the only module that uses files.
import io
import system
import ./saves

// How long to wait while another game writes the same file. It may have been suspended halfway.
const patience = 5s

pub type SaveFile {
  pub readonly name: Text,
  pub readonly contents: List<u8>,  // What this game last wrote there, or resumed from.
}

// Fails with `exists` if anything has that name.
pub fn SaveFile.create(name: Str, take contents: List<u8>) -> SaveFile {
  path = path_of(name)

  // A name that's taken should be refused as such, even in a folder that can't be written.
  if io.exists(path) { fail io.error(path, :exists) }
  io.save_new(path, contents, wait: patience)
  SaveFile { name, contents }
}

pub data NotASave {}

pub fn SaveFile.open(name: Str) -> SaveFile {
  SaveFile { name, contents: read_save(path_of(name)) else fail NotASave {} }
}

pub fn SaveFile.replace(edit self, take contents: List<u8>) { @write(@name, contents) }

// `name` is one that the file `is_called`. If the write fails, the file keeps the name that it had.
pub fn SaveFile.replace_and_take_name(edit self, name: Str, take contents: List<u8>) {
  @write(name, contents)
  @name = name
}

// Writes the whole file or none of it. Fails with `changed` if it holds anything but what this game
// left there. If it's gone, there's nothing to destroy, and it's made again.
fn SaveFile.write(edit self, name: Str, take contents: List<u8>) {
  path = path_of(name)
  var was_ours = false
  io.update(path, max_bytes: max(@contents.size, contents.size), wait: patience, found => {
    was_ours = found is none or found == @contents
    if not was_ours { fail io.error(path, :changed) }
    copy contents
  }) catch e {
    // A failing disk may refuse a write that has already taken the file's place. The next one
    // mustn't mistake that for another game's.
    if was_ours and holds(path, contents) { @contents = contents }
    fail e
  }

  @contents = contents
}

// Whether the name leads to this file. A hard link doesn't, since a save would leave it behind.
pub fn SaveFile.is_called(self, name: Str) -> Bool {
  name == @name or ((io.real_path(path_of(name)) == io.real_path(path_of(@name))) catch _ { false })
}

pub fn SaveFile.is_unchanged(self) -> Bool { holds(path_of(@name), @contents) }

// False if that can't be found out.
fn holds(path: Path, contents: [u8]) -> Bool {
  (read_save(path) == contents) catch _ { false }
}

// Returns none for what's plainly no save, without waiting on a pipe or reading all of a film.
fn read_save(path: Path) -> List<u8>? {
  file = io.open(path)
  if file.stat().kind != :file or file.read_exact(0, saves.header.size) != saves.header.bytes {
    return none
  }

  file.read_all()
}

// The player runs the game, and may keep it anywhere that they could keep any other file.
fn path_of(name: Str) -> Path { system.any_path(name) }

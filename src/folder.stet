// A house's folder on the disk, which holds its drawing and its sheets.
import file_changes { Snapshot }
import file_details
import io
import json
import system { Setting }
import ./house { House }
import ./layout { Layout }
import ./sheets

// Why a file is left alone, though the disk would let it be written.
pub type Hazard = changed | link(name: Text)

pub Hazard is Shown {
  fn text(self) -> LogLine {
    match self {
      :changed => "something else has changed house.json"
      :link(name) => "{system.unquoted_line(name)} is a link, and has to be an ordinary file"
    }
  }
}

// Fails if the file is a symbolic link. It could lead to a drawing that's open in another folder,
// under another lock, or make the sheets and the drawing one file.
fn file_in(folder: Setting, name: Str) -> Path {
  file: Path = "{folder}/{name}"
  if file_details.metadata(file, follow: false)?.kind is some(:link) { fail Hazard.link(name) }
  file
}

// The bytes that were last read from the drawing's file, or written to it. A save can fail after it
// has replaced the file, so until one succeeds, the file may also hold its `attempt`.
type Contents { last: List<u8>? = none, attempt: List<u8>? = none }

fn Contents.has(self, bytes: List<u8>) -> Bool { @last == bytes or @attempt == bytes }
fn Contents.begin_saving(edit self, bytes: List<u8>) { @attempt = bytes }
fn Contents.settle(edit self, bytes: List<u8>) { self = Contents { last: bytes } }

// This isn't a field of Folder, since a panic puts that back as it was, but doesn't undo a save.
// So a program can have only one Folder open.
shared port OwnContents = Contents { has, begin_saving, settle }
default OwnContents = Contents {}

// What this program last knew of the drawing's file.
pub type DrawingFile =
  | missing
  | holds(House)
  // A save failed, perhaps after it had replaced the file. So even the old drawing has to be saved
  // again, if the change is undone.
  | in_doubt

pub type Folder {
  // As the user wrote it. A Path that ends in /. has no name, and can't be followed by a slash.
  path: Setting,
  pub readonly drawing: DrawingFile,
}

// Fails if there's a drawing that can't be read, so that it's never saved over.
pub fn Folder.open(path: Setting) -> Folder {
  bytes = io.read(file_in(path, "house.json")) catch io.Error { reason: :missing, .. } {
    return Folder { path, drawing: :missing }
  }

  OwnContents.settle(bytes)
  Folder { path, drawing: :holds(json.decode_saved<House>(bytes)) }
}

// Fails unless the drawing's file is missing, or holds what this program last read or wrote.
fn Folder.own_file(self) -> Snapshot {
  found = file_changes.snapshot(file_in(@path, "house.json"))
  if found.bytes is some(bytes) {
    if not OwnContents.has(bytes) { fail Hazard.changed }
    OwnContents.settle(bytes)
  }

  found
}

pub fn Folder.has_saved(self, house: House) -> Bool { @drawing is :holds(saved) and saved == house }

pub fn Folder.save(edit self, house: House) {
  claim if succeeds { @drawing == :holds(house) }
  claim if succeeds and old @drawing != :holds(house) { Snapshot.replace_if_unchanged returned _ }
  claim if fails { @drawing is :in_doubt }

  if not @has_saved(house) { @write(house) }
}

// This looks at the file even if the house hasn't changed, since the file may have.
pub fn Folder.save_on_quitting(edit self, house: House) {
  is_missing = @own_file().bytes is none
  if is_missing { @write(house) } else { @save(house) }
}

fn Folder.write(edit self, house: House) {
  @drawing = :in_doubt  // It stays so if any step below fails.
  found = @own_file()
  bytes = concat([json.pretty(json.encode(house)), "\n"])
  OwnContents.begin_saving(bytes)
  found.replace_if_unchanged(file_in(@path, "house.json"), bytes)
  OwnContents.settle(bytes)
  @drawing = :holds(house)
}

// Returns the file's name, as the user would type it.
pub fn Folder.print(self, laid: Layout) -> Text {
  _ = file_in(@path, "house.json")  // It may have become a link to sheets.html.
  file = file_in(@path, "sheets.html")
  folder: Path = "{@path}/"
  name = if folder.name() is some(last) { "{last}" } else { "Casa" }
  io.save(file, sheets.page(laid, name).into_text())
  file.display()
}

// A house's folder on the disk, which holds its drawing and its sheets.
import io
import json
import system { Setting }
import ./house { House }
import ./layout { Layout }
import ./sheets

pub type Folder {
  // As the user wrote it. A Path that ends in /. has no name, and can't be followed by a slash.
  path: Setting,
  // What the drawing's file holds, or none if there's no file yet or the last save failed.
  pub readonly saved: House?,
}

// Fails if there's a drawing that can't be read, so that it's never saved over.
pub fn Folder.open(path: Setting) -> Folder {
  bytes = io.read("{path}/house.json") catch io.Error { reason: :missing, .. } {
    return Folder { path, saved: none }
  }

  Folder { path, saved: json.decode_saved<House>(bytes) }
}

pub fn Folder.save(edit self, house: House) {
  claim if succeeds { @saved == house }
  claim if succeeds and old @saved != house { io.save returned _ }
  claim if fails { @saved is none }

  if @saved == house { return }

  // A save can fail after it has replaced the file, and then the old drawing has to be saved again
  // if the change is undone.
  @saved = none
  io.save("{@path}/house.json", json.pretty(json.encode(house)) + "\n")
  @saved = house
}

// Returns the file's name, as the user would type it.
pub fn Folder.print(self, laid: Layout) -> Text {
  file: Path = "{@path}/sheets.html"
  folder: Path = "{@path}/"
  name = if folder.name() is some(last) { "{last}" } else { "Casa" }
  io.save(file, sheets.page(laid, name).into_text())
  file.display()
}

import system { FakeDisk }

with Fs, Disk, FileInfo, FileControl = FakeDisk.new()

fn folder_with(house: House) -> Folder {
  io.make_folders("casa")
  var folder = Folder.open("casa")
  folder.save(house)
  folder
}

test "a save isn't taken for somebody else's after a panic puts the folder's state back" {
  var folder = folder_with(House {})
  var draft = copy folder
  draft.save(House { courses: 13 })

  folder.save(House { courses: 13 })
  folder.save(House { courses: 14 })
  expect Folder.open("casa").drawing == :holds(House { courses: 14 })
}

test "a revision is still left alone after the same edit is made here" {
  var mine = folder_with(House {})

  // This is another copy of the program.
  with OwnContents = Contents {} { _ = folder_with(House { courses: 13 }) }
  for courses in [13, 14, 12] { expect mine.save(House { courses }) fails Hazard.changed }
  expect Folder.open("casa").drawing == :holds(House { courses: 13 })
}

test "saving goes on once the folder is put back" {
  var folder = folder_with(House {})
  io.rename("casa", "casa-old")
  expect folder.save(House { courses: 13 }) fails io.Error { reason: :missing, .. }

  io.rename("casa-old", "casa")
  folder.save(House { courses: 13 })
  expect Folder.open("casa").drawing == :holds(House { courses: 13 })
}

import file_details
import system { FakeDisk }

with Fs, Disk, FileInfo, FileControl = FakeDisk.new()

fn version(number: Int) -> List<u8> { concat([saves.header, "{number}"]) }

test "a file is made and replaced, and nothing is left beside it" {
  var file = SaveFile.create("isle", version(1))
  expect io.read("isle") == version(1)
  file.replace(version(2))
  file.replace(version(3))
  expect io.read("isle") == version(3) and io.list_names(".") == ["isle"]
}

test "a name that's taken is refused, whatever has it" {
  io.save("notes", "Buy salt.")
  io.save("empty", "")
  io.make_folders("folder")
  file_details.make_symlink("nowhere", "link")
  expect SaveFile.create(
    each("notes", "empty", "folder", "folder/", "link", "."),
    version(1),
  ) fails io.Error { reason: :exists, .. }
  expect io.read_text("notes") == "Buy salt." and not io.exists("nowhere")
}

test "a file that something else has changed is left alone, until it's put back" {
  var file = SaveFile.create("isle", version(1))

  // Another game's save is its own, even if it's just what this game was about to write.
  other = each(version(2), version(7), version(1000), List<u8>())
  io.save("isle", other)
  expect file.replace(version(2)) fails io.Error { .. }
  expect file.replace(version(3)) fails io.Error { .. }
  expect io.read("isle") == other

  io.save("isle", version(1))
  file.replace(version(4))
  expect io.read("isle") == version(4)
}

test "a file that has been removed is made again" {
  var file = SaveFile.create("isle", version(1))
  io.remove("isle")
  file.replace(version(2))
  expect io.read("isle") == version(2)
}

test "wherever a write fails, the file is whole and the next write works" {
  var file = SaveFile.create("isle", version(1)), has_failed = false
  passing = each(0..=20)
  Fs.failing_changes = [passing]
  file.replace(version(2)) catch _ { has_failed = true }
  if passing is 0 | 20 { expect has_failed == (passing == 0) }  // So no change was left out.
  expect io.read("isle") == version(2) or (has_failed and io.read("isle") == version(1))

  Fs.failing_changes = []
  file.replace(version(3))
  Disk.restart(each(0..3))
  expect io.read("isle") == version(3)
}

test "a file goes by any name that leads to it" {
  file = SaveFile.create("isle", version(1))
  io.make_folders("folder")
  io.save("twin", version(1))
  file_details.make_symlink("isle", "link")
  file_details.make_hard_link("isle", "backup")
  expect file.is_called(each("isle", "./isle", "folder/../isle", "link"))
  expect not file.is_called(each("Isle", "twin", "backup", "folder", "missing"))
}

test "a file takes another of its names only if the write under that name succeeds" {
  var file = SaveFile.create("isle", version(1))
  file.replace_and_take_name("./isle", version(2))
  expect file.name == "./isle" and io.read("isle") == version(2)

  io.save("isle", version(7))
  expect file.replace_and_take_name("isle", version(3)) fails io.Error { .. }
  expect file.name == "./isle" and io.read("isle") == version(7)
}

import file_details
import io
import system { FakeDisk }
import ./helpers { Player }
import ./journals { Journal }

with Fs, Disk, FileInfo, FileControl = FakeDisk.new()

// This is here, and not among the other helpers, since it needs a Sitting's private fields.
pub fn without_file(journal: Journal) -> Sitting {
  Sitting { game: Game.resumed(journal) else panic("every deed was accepted once") }
}

fn journal_in(path: Path) -> Journal { saves.decode(io.read(path)) else panic("it's a save") }

const saved_in_isle = "Saved in isle. From now on, all that you do is saved there as you do it."
const could_not_save_in_isle = "Could not save in isle. Type save and a new name."

test "a game that's never saved writes nothing" {
  var player = Player(2)
  expect player.say(each("save", "save the village"))
    == "Save where? Try something like: save village."
  _ = player.say("teach fish; done; sleep; watch fish; drop 1; quit")
  expect Fs.changes_tried == 0
}

test "each deed is saved silently, and nothing else touches the file" {
  var player = Player(2), unsaved = Player(2)
  expect player.say("save isle") == saved_in_isle

  deeds = ["done", "sleep", "repair 4", "sleep 3"]
  lines = "teach fish;sing 3;warn 5;done;drop 1;sleep;watch fish;repair 1;repair 4;drop 2;look;"
    + "ask 1;chronicle;teach well;add hop;cancel;help;dance;;save a b;sleep;sleep 0;sleep 3"
  for line in lines.split(';') {
    changes = Fs.changes_tried
    expect player.say(line) == unsaved.say(line)
    expect (Fs.changes_tried > changes) == deeds.has(line)
    expect journal_in("isle") == unsaved.journal()
  }
}

test "saving leaves a lesson or a watch open, and costs nothing" {
  var player = Player(2)
  expect player.say("teach fish; add hop; save isle") == saved_in_isle
  expect journal_in("isle") == Journal { seed: 2 }
  expect player.say("done; watch fish").contains("6. They hop.")

  _ = player.say("sleep; watch fish; " + each("save", "save isle", "save new", "save a b"))
  expect player.say("drop 1").contains("You tell them never again")
}

test "a new name carries on in the new file, and leaves the old one as it stands" {
  var player = Player(2)
  expect player.say("save isle; sleep; save OtherIsle").starts_with("Saved in OtherIsle.")
  expect player.say("sleep; save").starts_with("Saved in OtherIsle.")
  expect player.say("save isle") == "There is already something called isle. Choose another name."
  _ = player.say("sleep")
  expect journal_in("isle").deeds.size == 1 and journal_in("OtherIsle").deeds.size == 3
}

test "this game's file isn't refused under another spelling" {
  var player = Player(2)
  expect player.say("save isle; save ./isle").starts_with("Saved in ./isle.")
  _ = player.say("sleep")
  expect journal_in("isle").deeds == [:sleep]
}

test "after a refused or failed save, the game keeps the file that it had, if any" {
  io.save("notes.txt", "Buy salt.\n")
  (line, reply) = each(
    ("save notes.txt", "There is already something called notes.txt. Choose another name."),
    ("save nowhere/dark", "Could not save in nowhere/dark. Type save and a new name."),
  )
  var player = Player(39)
  expect player.say(line) == reply and player.say("save").starts_with("Save where?")
  expect player.say("save dark; {line}") == reply
  _ = player.say("sleep")
  expect journal_in("dark").deeds == [:sleep]
  expect io.list_names(".") == ["dark", "notes.txt"] and io.read_text("notes.txt") == "Buy salt.\n"
}

test "a deed that can't be saved still happens, and the next one tries again" {
  var player = Player(2)
  _ = player.say("save isle")
  room = replace(edit Fs.free_bytes, 0)
  reply = player.say("sleep")
  expect reply.contains("THE YEAR 100") and reply.ends_with("help] {could_not_save_in_isle}")
  expect player.say("save") == could_not_save_in_isle

  Fs.free_bytes = room
  expect player.say("look").ends_with("help]") and journal_in("isle").deeds.is_empty()
  expect player.say("sleep").ends_with("help]") and journal_in("isle").deeds.size == 2
}

test "a game whose file has been changed leaves it alone, and can go on in another" {
  var player = Player(2)
  _ = player.say("save isle")
  io.save("isle", "Buy salt.\n")
  expect player.say(each("sleep", "save", "save isle")).ends_with(could_not_save_in_isle)
  expect player.say("save other; sleep").ends_with("help]")
  expect journal_in("other") == player.journal() and io.read_text("isle") == "Buy salt.\n"
}

test "a file that has been deleted or moved away is written afresh by the next deed or save" {
  var player = Player(2)
  _ = player.say("save isle; sleep")
  is_moved = each(true, false)
  if is_moved { io.rename("isle", "moved") } else { io.remove("isle") }
  _ = player.say("look")
  expect not io.exists("isle")

  expect not player.say(each("sleep", "save", "save isle")).contains("Could not save")
  expect journal_in("isle") == player.journal() and player.say("quit").ends_with(by_file)
  if is_moved { expect journal_in("moved").deeds == [:sleep] }
}

const by_file = "The island goes down. To come back to this day, start with --resume isle."
const by_seed = "The island goes down. To meet these people again, start with --seed 2."

test "the farewell offers the file just if it has the last deed" {
  var player = Player(2)
  _ = player.say("save isle; sleep")
  Fs.denied = ["isle"]
  (lines, farewell) = each(("look", by_file), ("save", by_file), ("sleep", by_seed))
  _ = player.say(lines)
  Fs.denied = []
  expect player.say("quit").ends_with(farewell)
}

test "the farewell offers the file again once a save has worked" {
  var player = Player(2)
  _ = player.say("save isle")
  Fs.denied = ["isle"]
  expect player.say("sleep").ends_with(could_not_save_in_isle)
  Fs.denied = []
  expect player.say(each("save", "sleep") + "; quit").ends_with(by_file)
}

test "the farewell doesn't offer a file that has since been changed or removed" {
  var player = Player(2)
  _ = player.say("save isle; sleep")
  if each(true, false) { io.remove("isle") } else { io.save("isle", "Buy salt.") }
  expect player.say("quit").ends_with(by_seed)
}

test "of two games with one file, the first to do a deed keeps it" {
  var first = Player(2)
  _ = first.say("teach fish; done; save isle")
  var second = Player.resume("isle")
  expect second.say("look; save") == saved_in_isle
  expect first.say("sleep").ends_with("help]")
  expect second.say("sleep").ends_with(could_not_save_in_isle)
  expect second.say(each("look", "sleep", "save") + "; quit").ends_with(by_seed)
  expect first.say("sleep; quit").ends_with(by_file) and journal_in("isle") == first.journal()
}

test "a resumed game lists the chances that are left, in the order of the shore" {
  var player = Player(2)
  _ = player.say("save isle; teach well; done; sleep; teach fish; done; sleep")
  (lines, chances) = each(
    ("look", "You still have your one chance with: well, fish."),
    ("teach grain; done; watch well; explain 2", "You still have your one chance with: fish."),
    ("teach fish; done; watch well; explain 2", "You can watch:"),
  )
  _ = player.say(lines)
  expect Player.resume("isle").sitting.game.reopening().lines[5] == chances
}

test "a game that was resumed through a link carries on in the file that it's saved in" {
  var first = Player(2)
  _ = first.say("save other; save isle; sleep")
  file_details.make_symlink("isle", "latest")
  var player = Player.resume("latest")
  expect player.say("save isle") == saved_in_isle

  io.remove("latest")
  is_pointed_elsewhere = each(false, true)
  if is_pointed_elsewhere { file_details.make_symlink("other", "latest") }
  expect player.say("sleep 5").ends_with("help]")
  expect Player.resume("isle").village().year == 600
  expect io.exists("latest") == is_pointed_elsewhere and journal_in("other").deeds.is_empty()
  expect player.say("save") == saved_in_isle and player.say("quit").ends_with(by_file)
}

test "the game calls its file by the name that it was last saved in" {
  var player = Player(1)
  expect player.say("save isle; sleep; save ./isle; sleep 5; save").starts_with("Saved in ./isle.")

  room = replace(edit Fs.free_bytes, 0)
  expect player.say("sleep").contains("Could not save in ./isle.")
  expect player.say("save isle") == could_not_save_in_isle
  Fs.free_bytes = room
  expect player.say("sleep; quit").ends_with("--resume ./isle.")
}

type Name = isle | latest | other

fn Name.path(self) -> Path { system.any_path(@name) }

// What a player does with files, in the game and beside it.
type FileMove =
  | save(Name, has_folder: Bool)
  | plain_save
  | sleep
  | sleep_on_full_disk
  | remove(Name)
  | link(Name, to: Name)

test "every deed is in the file that the last Saved in named, whatever becomes of other names" (
  moves: List<FileMove>,
) {
  var first = Player(2)
  _ = first.say("save isle")
  file_details.make_symlink("isle", "latest")
  var player = Player.resume("latest"), named = "latest"
  for move in moves {
    match move {
      :remove(name) => io.remove(name.path())
      :link(name, to) => {
        io.remove(name.path())
        file_details.make_symlink(to.path(), name.path())
      }
      :save(name, has_folder) => {
        typed = if has_folder { "./{name.name}" } else { "{name.name}" }
        if player.say("save {typed}").starts_with("Saved in {typed}.") {
          named = typed
          expect journal_in(system.any_path(named)) == player.journal()
        }
      }
      :plain_save | :sleep | :sleep_on_full_disk => {
        room = Fs.free_bytes
        if move == :sleep_on_full_disk { Fs.free_bytes = 0 }
        reply = player.say(if move == :plain_save { "save" } else { "sleep" })
        Fs.free_bytes = room
        if reply.contains("Could not save") {
          expect reply.contains("Could not save in {named}.")
        } else {
          expect move != :plain_save or reply.starts_with("Saved in {named}.")
          expect journal_in(system.any_path(named)) == player.journal()
        }
      }
    }
  }

  has_last_deed = (journal_in(system.any_path(named)) == player.journal()) catch _ { false }
  farewell = player.say("quit")
  expect farewell.ends_with(by_seed) or (has_last_deed and farewell.ends_with("--resume {named}."))
}

test "a watch and a lesson outlast a save, but aren't in it" {
  var left = Player(3)
  expect left.say("teach grain; done; sleep; watch grain; save isle") == saved_in_isle
  expect left.say("ask 2").contains("We do that because chaff and thistledown blow away")
  draft = left.say("teach well; sing 2")
  expect left.say("save") == saved_in_isle
  expect left.say("save a b") == refusals.message(:no_file_named)
  expect left.say("quit 3") == refusals.message(:unknown_command)
  expect left.say("look") == draft
  expect left.say("quit")
    == "WHAT YOU LEAVE BEHIND Cockleby has 32 households in the year 100. grain The Nine Bright Days has done its job for 100 of its 100 years. It works today. {by_file}"

  var back = Player.resume("isle")
  expect back.say("ask 2") == refusals.message(:not_watching)
  expect back.say("done") == refusals.message(:no_lesson_open)
  expect back.say("watch grain; explain 3").starts_with("You tell them that damp seed wakes")
  expect back.say("save ./isle; quit").ends_with("--resume ./isle.")
}

// One run of the program: a game, and the file that it's kept in, if it has one.
import ./commands
import ./game { Game }
import ./page { Page }
import ./refusals
import ./save_files { SaveFile }
import ./saves
import ./scenes

pub type Sitting { pub readonly game: Game, file: SaveFile? = none }

pub fn Sitting.new(seed: Int) -> Sitting { Sitting { game: Game(seed) } }

// A deed is saved before its reply is returned.
pub fn Sitting.answer(edit self, line: [u8]) -> Page {
  earlier_deeds = @game.journal.deeds.size
  var page = @game.answer(line)
  if @game.journal.deeds.size > earlier_deeds { @save_deed(edit page) }

  // The game has already answered a line that can't be understood.
  command = commands.parse(line) catch _ { none }
  if command is some(:save(name)) { @save(name, edit page) }
  page
}

fn Sitting.save_deed(edit self, edit page: Page) {
  edit file = @file else return
  file.replace(saves.encode(@game.journal)) catch _ { scenes.could_not_save(edit page, file.name) }
}

fn Sitting.save(edit self, asked: Text?, edit page: Page) {
  name = asked else @file?.name else return page.paragraph(refusals.message(:no_file_named))
  contents = saves.encode(@game.journal)
  if edit @file is some(file) and file.is_called(name) {
    file.replace(contents) catch _ { return scenes.could_not_save(edit page, name) }
  } else {
    @file = SaveFile.create(name, contents) catch e {
      if e.reason == :exists { return scenes.name_taken(edit page, name) }
      return scenes.could_not_save(edit page, name)
    }
  }

  scenes.saved(edit page, name)
}

// One run of the program: a game, and the file that it's kept in, if it has one.
import ./commands { Command }
import ./game { Game }
import ./help
import ./page { Page }
import ./refusals { Refusal }
import ./save_files { NotASave, SaveFile }
import ./save_notices
import ./saves
import ./scenes

pub type Sitting {
  pub readonly game: Game,
  pub readonly is_over: Bool = false,
  file: SaveFile? = none,
  saved_deeds: Size = 0,  // How many of the game's deeds are in the file.
}

pub fn Sitting.new(seed: Int) -> Sitting { Sitting { game: Game(seed) } }

pub fn Sitting.resume(name: Str) -> Sitting {
  file = SaveFile.open(name)
  journal = saves.decode(file.contents) else fail NotASave {}
  game = Game.resumed(journal) else fail NotASave {}
  Sitting { saved_deeds: game.journal.deeds.size, game, file }
}

// A deed is saved before its reply is returned.
pub fn Sitting.answer(edit self, line: [u8]) -> Page {
  // The game obeys the line's command, once, and nothing else changes it. So a line that's blank or
  // isn't understood doesn't, and nor do `help`, `save` and `quit`.
  claim if commands.parse(line) returns some(:play(_)) { Game.obey called }
  claim Game.obey.calls.size <= 1
  claim before Game.obey(game, command, _) {
    identical(game, old @game) and commands.parse(line) returns some(:play(command))
  }

  claim every Game.obey(game, _, _) returned _ { identical(@game, game) }
  claim every Game.obey(game, _, _) failed _ { identical(@game, game) }
  claim Game.obey called or identical(@game, old @game)

  // Nothing is written but for a deed or a `save`, and nothing before the first `save`.
  claim never uses files except [files.read, SaveFile.create, SaveFile.write]
  claim if SaveFile.create called or SaveFile.write called {
    (old @file is not none and @game.journal != old @game.journal)
      or commands.parse(line) returns some(:save(_))
  }

  // A deed is written in the game's file, or else the player is told.
  claim if old @file is not none and @game.journal != old @game.journal {
    (any SaveFile.write(_, name, contents) returned _ {
      name == @file?.name and contents == saves.encode(@game.journal)
    }) or save_notices.could_not_save called
  }

  // The game's file is the one that the last "Saved in" named.
  claim every save_notices.saved(_, name) returned _ { @file?.name == name }
  claim save_notices.saved called or @file?.name == old @file?.name

  var page = Page()
  {
    match commands.parse(line) {
      some(:play(command)) => @play(command, edit page)
      some(:help) => help.list_commands(edit page)
      some(:save(name)) => @save(name, edit page)
      some(:quit) => @quit(edit page)
      none => {}
    }
  } catch refusal {
    page.paragraph(refusals.message(refusal))
  }

  page
}

fn Sitting.play(edit self, command: Command, edit page: Page) {
  earlier_deeds = @game.journal.deeds.size
  @game.obey(command, edit page)
  if @game.journal.deeds.size > earlier_deeds { @save_deed(edit page) }
}

fn Sitting.quit(edit self, edit page: Page) {
  @is_over = true
  scenes.farewell(edit page, @game.village, @file_to_resume())
}

// The game's file, if it would open on this very day.
fn Sitting.file_to_resume(self) -> Text? {
  file = try @file
  if @saved_deeds == @game.journal.deeds.size and file.is_unchanged() { file.name } else { none }
}

fn Sitting.save_deed(edit self, edit page: Page) {
  edit file = @file else return
  file.replace(saves.encode(@game.journal)) catch _ {
    return save_notices.could_not_save(edit page, file.name)
  }

  @saved_deeds = @game.journal.deeds.size
}

fn Sitting.save(edit self, asked: Text?, edit page: Page) {
  // Saving costs nothing, and leaves a lesson or a watch open.
  claim identical(@game, old @game)

  // The player is only told that the game is saved under a name once it is.
  claim before save_notices.saved(_, name) {
    (any SaveFile.write(_, written, contents) returned _ {
      written == name and contents == saves.encode(old @game.journal)
    })
      or any SaveFile.create(written, contents) returned _ {
        written == name and contents == saves.encode(old @game.journal)
      }
  }

  // That's its file from then on. Otherwise the game keeps the file that it had.
  claim every save_notices.saved(_, name) returned _ { @file?.name == name }
  claim save_notices.saved called or @file?.name == old @file?.name

  name = asked else @file?.name else fail Refusal.no_file_named
  contents = saves.encode(@game.journal)
  if edit @file is some(file) and file.is_called(name) {
    file.replace_and_take_name(name, contents) catch _ {
      return save_notices.could_not_save(edit page, name)
    }
  } else {
    @file = SaveFile.create(name, contents) catch e {
      if e.reason == :exists { return save_notices.name_taken(edit page, name) }
      return save_notices.could_not_save(edit page, name)
    }
  }

  @saved_deeds = @game.journal.deeds.size
  save_notices.saved(edit page, name)
}

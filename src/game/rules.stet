// What the claims on Game.obey mean. Only claims use this. `earlier` is the game as it was given
// the command, and `later` is what that left.
part of game

// Even the village's dice are as they were.
spec fn changes_nothing_but_the_watch(earlier: Game, later: Game) -> Bool {
  identical(later, Game { ..earlier, watching: later.watching })
}

// Only a deed changes the village, even its dice, or goes in the journal, at its end. Preparing a
// lesson isn't one.
spec fn only_a_deed_counts(earlier: Game, later: Game, command: Command) -> Bool {
  if is_deed(command, earlier.draft is not none) {
    later.journal == earlier.journal
      or (later.journal.deeds.size == earlier.journal.deeds.size + 1
        and earlier.journal.deeds.is_prefix_of(later.journal.deeds))
  } else {
    identical(later.village, earlier.village) and later.journal == earlier.journal
  }
}

spec fn is_deed(command: Command, is_in_lesson: Bool) -> Bool {
  if is_in_lesson {
    command == :done
  } else {
    command is :sleep(_) | :give_reason(..) | :repair(_) | :drop(_)
  }
}

// Looking leaves a lesson that's being prepared alone, and cancelling throws it away.
spec fn keeps_or_cancels_the_lesson(earlier: Game, later: Game, command: Command) -> Bool {
  (if only_looks(command) { later.draft == earlier.draft })
    and if command == :cancel { later.draft is none }
}

spec fn only_looks(command: Command) -> Bool {
  command is :look
    | :watch(_)
    | :ask_about_custom
    | :ask(_)
    | :trace(_)
    | :chronicle(_)
    | :list_materials(_)
}

// Asking for another list of steps ends the watch, even if that's refused. So a number that's
// meant for one list never lands on an earlier one.
spec fn leaves_no_stale_watch(earlier: Game, later: Game, command: Command) -> Bool {
  craft = later.watching else return true
  match command {
    :watch(asked) => craft == asked
    :teach(_) | :sleep(_) => false
    else => earlier.watching == craft
  }
}

// Time passes only in sleep, and by just the centuries that were asked for. The last visit is the
// day that the player last went under.
spec fn keeps_time(earlier: Game, later: Game, command: Command) -> Bool {
  if command is :sleep(centuries) and earlier.draft is none {
    later.village.year == earlier.village.year + 100 * centuries
      and later.village.customs.size == earlier.village.customs.size
      and is_record_of(later.last_visit, earlier.village)
  } else {
    later.village.year == earlier.village.year and later.last_visit == earlier.last_visit
  }
}

// A step that was performed when the player left is listed, just once, on the next visit, and
// its place still holds the same action.
spec fn lists_what_was_left(earlier: Game, later: Game) -> Bool {
  if later.village.year != earlier.village.year {
    every index, left in earlier.village.customs {
      keeps_places(left, later.village.customs[index])
        and if listings.listed_steps(later.village, later.last_visit, index) returns shown {
          every position, step in left.steps {
            if step.act.scale != :lost { shown.count(listed => listed == position) == 1 }
          }
        }
    }
  }
}

// The remedy is the one that was typed.
spec fn asks_for(command: Command, remedy: Remedy) -> Bool {
  match remedy {
    :repair => command is :repair(_)
    :drop => command is :drop(_)
    :tell(reason) => command is :give_reason(_, manner, words)
      and reason.manner == manner
      and (words.is_empty() or reason.words == words)
  }
}

// The step is the one that has the command's number, in the ceremony that was last watched.
spec fn points_at(
  earlier: Game,
  command: Command,
  village: Village,
  index: Size,
  step_index: Size,
) -> Bool {
  index < village.customs.size
    and earlier.watching == village.customs[index].craft
    and command is :give_reason(number, _, _) | :repair(number) | :drop(number)
    and if listings.listed_steps(village, earlier.last_visit, index) returns shown {
      shown.get(number - 1) == step_index
    }
}

// `chronicle` reads from the last visit, and `chronicle all` from the beginning.
spec fn reads_from(earlier: Game, command: Command, since_year: Int) -> Bool {
  if command is :chronicle(is_whole) {
    since_year == if is_whole { 0 } else { earlier.last_visit.year }
  }
}

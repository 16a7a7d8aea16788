// What a line asks of the game.
pub fn command_in(line: Str) -> Command {
  some(:play(command)) = parse(line) else panic("the line is for the game")
  command
}

test "case and spacing don't matter" {
  expect command_in("  TEACH\tSalting  Fish ") == :teach(:fish)
  expect command_in("watch channel") == :watch(:channel)
  expect parse(" \t") is none
}

test "what isn't understood is refused" {
  expect parse("dance") fails :unknown_command
  expect parse("quit 3") fails :unknown_command
  expect parse("drop two") fails :unknown_step
  expect parse("drop 99999999999999999999") fails :unknown_step
}

test "a craft that isn't known is left for the game to refuse" {
  expect command_in("teach") == :teach(none) and command_in("watch paint dry") == :watch(none)
}

test "a sleep lasts from 1 to 100 centuries" {
  expect command_in("sleep") == :sleep(1) and command_in(" SLEEP\t07 ") == :sleep(7)
  for centuries in 1..=100 { expect command_in("sleep {centuries}") == :sleep(centuries) }

  rest = each("0", "101", "-1", "soon", "2 3", "3 centuries", "1.5", ".5", "3.", "+3", "1_0", "1e1")
  expect parse("sleep {rest}") fails :unknown_centuries
  expect parse("sleep 18446744073709551617") fails :unknown_centuries
}

test "a material goes by any words that name only it" {
  material = each(Material.all)
  expect command_in("use 4 {material.label}") == :use_material(4, material)
  expect command_in("use 4 Kelp") == :use_material(4, :kelp_ash)
  expect parse("use 4 bog") fails :unknown_material
  expect command_in("use 4") == :list_materials(4)
}

test "nothing unsafe to print gets through" (line: List<u8>) {
  expect not tidied(line).char_list().any(char => char.is_unsafe_to_print())
}

test "a file's name is one word, just as it was typed" {
  expect parse(" SAVE  ../Émile's.Isle. ") == :save("../Émile's.Isle.")
  expect parse("save") == :save(none)
  expect parse("save the village") fails :no_file_named
}

test "a step's number can't be a question, or in quotes" {
  expect command_in("drop 3.") == :drop(3)
  expect parse(each("drop 3?", "drop 3…", "drop '3'")) fails :unknown_step
}

test "case and spacing don't matter" {
  expect parse("  TEACH\tSalting  Fish ") == :teach(:fish)
  expect parse("watch channel") == :watch(:channel)
  expect parse(" \t") is none
}

test "what isn't understood is refused" {
  expect parse("dance") fails :unknown_command
  expect parse("quit 3") fails :unknown_command
  expect parse("teach") fails :unknown_craft
  expect parse("watch paint dry") fails :unknown_craft
}

test "nothing unsafe to print gets through" (line: List<u8>) {
  expect not tidied(line).char_list().any(char => char.is_unsafe_to_print())
}

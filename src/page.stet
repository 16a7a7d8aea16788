// A reply to the player, as whole lines that fit a terminal.
import unicode
import unicode/wrapping

const width = 78

pub type Page { pub readonly lines: List<Text> = [] }

pub fn Page.new() -> Page { Page {} }

// Leaves one blank line before whatever comes next.
pub fn Page.gap(edit self) {
  if @lines.last() != "" { @lines.push("") }
}

pub fn Page.paragraph(edit self, text: Str) {
  @gap()
  @item("", text)
}

pub fn Page.heading(edit self, text: Str) { @paragraph(unicode.upper(text)) }

// Wraps the text to the right of its label, which is ASCII.
pub fn Page.item(edit self, label: Str, text: Str) {
  rows = wrapping.at_spaces(text, F64(width - label.size), word => F64(unicode.display_width(word)))
  for index, row in rows {
    @lines.push(if index == 0 { "{label}{row}" } else { " ".repeat(label.size) + row })
  }
}

pub fn Page.numbered(edit self, number: Int, text: Str) { @item("{number}. ".pad_start(5), text) }

pub fn capitalized(text: Str) -> Text {
  first = unicode.first_graphemes(text, 1)
  unicode.upper(first) + text[first.size..]
}

test "an item wraps under itself" {
  var page = Page()
  page.numbered(3, "herring ".repeat(10))
  expect page.lines == ["  3." + " herring".repeat(9), "     herring"]
}

test "paragraphs are one blank line apart" {
  var page = Page()
  page.heading("Fish")
  page.gap()
  page.paragraph("Salt.")
  expect page.lines == ["", "FISH", "", "Salt."]
}

expect capitalized("") == "" and capitalized("éel pie") == "Éel pie"

// Generated play, for the tests of rules that must hold however the game is played.
import ./crafts { Craft }
import ./helpers { Player }

pub type Number = Int where 0 <= it <= 9

// Each move is a few lines, so that generated games get past the first menu.
pub type Move =
  | lesson(Craft, revisions: List<(Order, Number)>)
  | tend(Craft, Order, Number)
  | sleep
  | sleep_for(Number)
  | noise(Text)

pub table Order | line: Str {
  explain       | "explain #"
  sing          | "sing # héy hö, 100% of the way"
  warn          | "warn #"
  repair        | "repair #"
  drop          | "drop #"
  use_pearl     | "use # pearl"
  add           | "add # hops"
}

pub fn Order.typed(self, number: Number) -> Text { @line.replace("#", "{number}") }

pub fn Move.typed(self) -> List<Text> {
  match self {
    :lesson(craft, revisions) => {
      var lines: List<Text> = ["teach {craft.name}"]
      for (order, number) in revisions { lines.push(order.typed(number)) }
      lines + ["done", "cancel", "sleep"]
    }
    :tend(craft, order, number) => ["watch {craft.name}", order.typed(number)]
    :sleep => ["sleep"]
    :sleep_for(centuries) => ["sleep {centuries}"]
    :noise(text) => [text]
  }
}

// Looks at everything that there is to see, and returns the lines.
pub fn look_around(edit player: Player) -> List<Text> {
  var lines = player.enter("look").lines + player.enter("chronicle").lines
  for craft in player.village().customs.map(custom => custom.craft) {
    lines += player.enter("watch {craft.name}").lines + player.enter("ask").lines
    for number in 1..=10 {
      lines += player.enter("ask {number}").lines + player.enter("trace {number}").lines
    }
  }

  lines
}

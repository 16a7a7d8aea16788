import ./acts { Scale }
import ./lessons { Lesson }

// How many times the material runs out in a thousand tries, when fish are salted on this scale.
fn times_run_out(material: Material, scale: Scale) -> Int {
  var custom = Custom(Lesson(:fish, Supplies()), 0, 0), rng = random.new(1), count = 0
  custom.steps[3].act.scale = scale
  for _ in 0..1000 {
    if cause_of_shortage([custom], material, edit rng) is not none { count += 1 }
  }

  count
}

test "only a material that's used runs out, and sooner if it's used lavishly" {
  expect times_run_out(:honey, :lavish) == 0 and times_run_out(:salt, :lost) == 0
  expect 0 < 2 * times_run_out(:salt, each(Scale.plain, :grand)) < times_run_out(:salt, :lavish)
}

import ./care { Care }
import ./samples { Chore, forked, tended }

// There are few of these, so that two choices often differ in just one thing.
const plans: List<Plan> = [:wait, :cut(2), :cut(4), :wire(4, 20), :wire(4, -20)]

data Choice { chore: Chore?, care: Care, plan: u8 }

fn passed_up(choice: Choice) -> (Text, Tree) {
  var garden =
    Garden(if choice.chore is some(chore) { tended(forked(), [chore]) } else { forked() })
  garden.care = choice.care
  plan = plans[Int(choice.plan) % plans.size]
  (key_of(garden, plan), Keepsake(garden, :wait, plan, 1).tree)
}

test "a shape never takes another's place in the gallery" (choices: List<Choice>) {
  var hung = Map<Text, Tree>()
  for choice in choices {
    (key, shape) = passed_up(choice)
    expect hung.get_or_insert(key, shape) == shape
  }
}

import ./keepsake { Keepsake }
import ./samples { Chore, forked, tended }

// There are few of these, so that two choices often differ in just one thing.
const plans: List<Plan> = [
  Plan {},
  Plan.cut(2),
  Plan.cut(4),
  Plan.wire(4, 20),
  Plan.wire(4, -20),
  Plan.cut(2).marked(4, :cut),
  Plan.cut(2).marked(4, :wire(20)),
  Plan.cut(2).marked(3, :cut),
]

data Choice { chore: Chore?, care: Care, plan: u8 }

fn passed_up(choice: Choice) -> (Text, Tree) {
  var garden =
    Garden(if choice.chore is some(chore) { tended(forked(), [chore]) } else { forked() })
  garden.care = choice.care
  plan = plans[Int(choice.plan) % plans.size]
  (key_of(garden, plan), Keepsake(garden, Plan {}, plan, 1).tree)
}

test "a shape never takes another's place in the gallery" (choices: List<Choice>) {
  var hung = Map<Text, Tree>()
  for choice in choices {
    (key, shape) = passed_up(choice)
    expect hung.get_or_insert(key, shape) == shape
  }
}

test "a plan of one has the key that its cut or wire had before there were plans" {
  keys = [Plan {}, Plan.cut(4), Plan.cut(5).marked(4, :cut), Plan.wire(4, -20)].map(plan => {
    key_of(Garden(forked()), plan)
  })

  expect keys == [`"wait"`, `{"cut":4}`, `{"cut":4}`, `{"wire":[4,-20]}`].map(
    it => "0 817225776 {it} overhead lean"
  )
}

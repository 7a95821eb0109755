// What the keys do.
import widgets/shortcuts { Command, Listener }
import ./bench { Tool }
import ./decisions
import ./rules/climbing { Step }
import ./rules/wiring { bend_step }

pub type Action =
  | climb(Step)
  | pick_up(Tool)
  | bend(Int)
  | mark
  | carry_out
  | leave_it
  | let_go
  | wait

// These only work while the tree has the focus, since other controls need the same keys.
pub const on_the_tree: List<Command<Action>> = [
  Command { id: :climb(:outward), label: "Move further out", keys: "up" },
  Command { id: :climb(:inward), label: "Move toward the trunk", keys: "down" },
  Command { id: :climb(:next), label: "Move to the next branch of a fork", keys: "right" },
  Command { id: :climb(:previous), label: "Move to the previous one", keys: "left" },
  Command {
    id: :carry_out,
    label: "Cut it or wire it, or mark it if there are marks",
    keys: "enter",
  },
]

pub const anywhere: List<Command<Action>> = [
  Command { id: :pick_up(:shears), label: "Pick up the shears", keys: "s" },
  Command { id: :pick_up(:wire), label: "Pick up the wire", keys: "w" },
  Command { id: :bend(-bend_step), label: "Bend counterclockwise", keys: "," },
  Command { id: :bend(bend_step), label: "Bend clockwise", keys: "." },
  Command { id: :mark, label: "Mark it", keys: "m" },
  Command { id: :leave_it, label: "Leave it", keys: "l" },
  Command { id: :let_go, label: "Let go without deciding", keys: "escape" },
  Command { id: :wait, label: "Wait for the next season", keys: "n" },
]

// Only Enter on the tree, and N, are keys that change it.
expect (on_the_tree + anywhere).filter(it => it.id is :carry_out | :wait).map(it => it.keys)
  == ["enter", "n"]

var tree_keys = Listener()
var page_keys = Listener()

// These two take a key's event, so that no other kind of handler can run a command.
pub fn press_on_the_tree(event: KeyEvent) {
  if @tree_keys.press(event, on_the_tree) is some(action) { run(action, event) }
}

pub fn press_anywhere(event: KeyEvent) {
  if @page_keys.press(event, anywhere) is some(action) { run(action, event) }
}

fn run(action: Action, event: KeyEvent) {
  match action {
    :climb(step) => bench.take_step(step)
    :pick_up(tool) => bench.pick_up(tool)
    :bend(degrees) => if bench.tool == :wire { bench.set_bend(bench.bend + degrees) }
    :mark => decisions.mark()
    :carry_out => if bench.has_marks { decisions.mark() } else { decisions.carry_out() }
    :leave_it => decisions.leave_it()
    :let_go => bench.let_go()
    :wait => if not event.repeat { decisions.wait_a_season() }
  }
}

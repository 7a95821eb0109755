// The buttons that settle what becomes of the chosen branch.
import icons { Icon }
import ../bench
import ./toolbox { ToolIcon }

pub view Decision() {
  <div class="decision" class.pending={bench.chosen is not none}>
    <button disabled={bench.chosen is none} on.click={bench.leave_it()}>"Leave it"</button>
    <MarkButton/>
    if not bench.has_marks { <CarryOutButton/> }
  </div>
}

pub view MarkButton() {
  <button class.primary={bench.has_marks} disabled={not bench.is_ready_to_decide} on.click={bench.mark()}>
    <Icon name={icons.tag}/>"Mark it"
  </button>
}

// The claims in app.stet let this change the tree, so it holds nothing but its button.
pub view CarryOutButton() {
  <button class="primary" disabled={not bench.is_ready_to_decide} on.click={bench.carry_out()}>
    <ToolIcon tool={bench.tool}/>{if bench.tool == :shears { "Cut it" } else { "Wire it" }}
  </button>
}

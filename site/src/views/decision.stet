// The buttons that settle what becomes of the chosen branch.
import ../bench
import ./toolbox { ToolIcon }

pub view Decision() {
  <div class="decision" class.pending={bench.chosen is not none}>
    <button disabled={bench.chosen is none} on.click={bench.leave_it()}>"Leave it"</button>
    <CarryOutButton/>
  </div>
}

// The claims in app.stet let this change the tree, so it holds nothing but its button.
pub view CarryOutButton() {
  <button class="primary" disabled={not bench.is_ready_to_decide} on.click={bench.carry_out()}>
    <ToolIcon tool={bench.tool}/>{if bench.tool == :shears { "Cut it" } else { "Wire it" }}
  </button>
}

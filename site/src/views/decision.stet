// The buttons that settle what becomes of the chosen branch, and of the plan.
import icons { Icon }
import ../bench
import ../decisions
import ./toolbox { ToolIcon }

pub view Decision() {
  <div class="decision" class.pending={bench.chosen is not none}>
    <button disabled={bench.chosen is none} on.click={decisions.leave_it()}>"Leave it"</button>
    <MarkButton/>
    if not bench.has_marks { <CarryOutButton/> }
  </div>
}

pub view MarkButton() {
  <button
    class.primary={bench.has_marks}
    disabled={not bench.is_ready_to_decide}
    on.click={decisions.mark()}
  >
    <Icon name={icons.tag}/>"Mark it"
  </button>
}

// The claims in app.stet let this change the tree, so it holds nothing but its button.
pub view CarryOutButton() {
  <button class="primary" disabled={not bench.is_ready_to_decide} on.click={decisions.carry_out()}>
    <ToolIcon tool={bench.tool}/>{if bench.tool == :shears { "Cut it" } else { "Wire it" }}
  </button>
}

// These have a row of their own, which no other button ever moves into or out of. So a double click
// on Mark it can't carry out the plan, and one on these can't change the care.
pub view PlanDecision() {
  <div class="plan-decision"><PassUpButton/><CarryOutPlanButton/></div>
}

pub view PassUpButton() {
  <button disabled={not decisions.is_plan_ready} on.click={decisions.pass_up_plan()}>
    "Pass it up"
  </button>
}

pub view CarryOutPlanButton() {
  <button
    class="primary"
    disabled={not decisions.is_plan_ready}
    on.click={decisions.carry_out_plan()}
  >
    "Carry out the plan"
  </button>
}

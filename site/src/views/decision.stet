// The buttons that settle what becomes of the chosen branch.
import icons { Icon }
import ../bench

pub view Decision() {
  <div class="decision">
    <button disabled={bench.chosen is none} on.click={bench.let_go()}>"Leave it"</button>
    <button class="primary" disabled={bench.chosen is none} on.click={bench.carry_out()}>
      <Icon name={icons.scissors}/>"Cut it"
    </button>
  </div>
}

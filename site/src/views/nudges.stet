// Buttons that move the tool along the chosen branch, since a twig is a small thing to hit.
import icons { Icon }
import ../bench

pub view Nudges() {
  if bench.chosen is not none {
    <div class="nudges" role="group" aria-label="Move along the branch">
      <button class="small" on.click={bench.take_step(:inward)}>
        <Icon name={icons.arrow_down_to_dot}/>"Toward the trunk"
      </button>
      <button class="small" on.click={bench.take_step(:outward)}>
        <Icon name={icons.arrow_up_from_dot}/>"Further out"
      </button>
    </div>
  }
}

// The marks that are waiting to be carried out.
import icons { Icon }
import ../bench
import ../decisions
import ../preview
import ../rules/plan { Tag }
import ../rules/wiring { bend_in_words }

pub view PlanPanel() {
  <section class="plan" aria-labelledby="plan-title">
    <h2 id="plan-title" aria-live="polite">
      <span>"Your plan: {bench.garden.plan.tally(bench.garden.tree)}"</span>
      <small class="muted">
        " · {preview.shoots_removed.with_noun("shoot comes", "shoots come")} off"
      </small>
    </h2>
    <ol tabindex="-1">
      for tag in bench.tags { <Row tag={tag}/> }
    </ol>
  </section>
}

view Row(tag: Tag) {
  live is_found = bench.found == tag.branch

  // On a phone, the tree is a long way up the page.
  fn find() {
    if @is_found { return bench.find(none) }
    bench.find(tag.branch)
    Window.scroll_into_view("stage")
  }

  <li class.idle={tag.is_idle} class.wire={tag.mark != :cut}>
    <span class="tag">{tag.number}</span>
    <span class="work">
      match tag.mark {
        :cut => "Cut {tag.shoots.with_noun("shoot", "shoots")}"
        :wire(degrees) => "Wire {bend_in_words(degrees)}"
      }
      if tag.is_idle {
        <small title="Another mark cuts this wood off">" (idle)"</small>
      }
    </span>
    <button
      class="ghost small"
      aria-label="Find {tag.number}"
      aria-pressed={@is_found}
      on.click={find()}
    >
      <Icon name={icons.locate}/>"Find"
    </button>
    <UnmarkButton tag={tag}/>
  </li>
}

pub view UnmarkButton(tag: Tag) {
  <button
    class="ghost small icon"
    aria-label="Unmark {tag.number}"
    title="Unmark"
    on.click={decisions.unmark(tag.branch)}
  >
    <Icon name={icons.x}/>
  </button>
}

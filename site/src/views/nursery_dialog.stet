// Choosing a young tree to start again with.
import icons { Icon }
import ../paint/figure { Figure }
import ../planting
import ../rules/nursery { young_tree }
import ../rules/species { Species }
import ../rules/tree { Tree }
import ./modal { Modal }
import ./portrait { Portrait }

fn fresh_stock() -> List<Tree> {
  Species.all.map(species => young_tree(u32(Random.below(1_000_000)), species: species))
}

pub view NurseryDialog(on.close) {
  var stock = fresh_stock()
  var picked: Int? = none

  fn restock() {
    @stock = fresh_stock()
    @picked = none
  }

  <Modal class="nursery" aria-label="The nursery" on.close={on.close()}>
    <h2>"The nursery"</h2>
    <p class="muted">
      "There’s one pot. If you plant a new tree, your old one becomes a picture in the gallery, and you can’t tend it again."
    </p>
    <div class="stock">
      for i, tree in @stock key i {
        figure = Figure(tree, :overhead)
        <button
          class="plain"
          aria-label={tree.species.label}
          aria-pressed={@picked == i}
          on.click={@picked = i}
        >
          <Portrait figure={figure} bounds={figure.bounds} label="A young tree"/>
          <b>{tree.species.label}</b>
          <small class="muted">{tree.species.habit}</small>
        </button>
      }
    </div>
    <footer>
      <button class="ghost" on.click={restock()}><Icon name={icons.shuffle}/>"Show others"</button>
      <button class="end" autofocus on.click={on.close()}>"Keep my tree"</button>
      <PlantButton tree={@picked.map(i => @stock[i])} on.planted={on.close()}/>
    </footer>
  </Modal>
}

// The claims in app.stet let this change the tree, so it holds nothing but its button.
pub view PlantButton(tree: Tree?, on.planted) {
  fn plant() {
    planting.plant(tree else return)
    on.planted()
  }

  <button class="primary" disabled={tree is none} on.click={plant()}>"Plant it"</button>
}

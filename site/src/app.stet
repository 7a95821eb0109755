import ./paint/figure { Figure }
import ./rules/nursery { young_tree }
import ./views/stage { Stage }

view Page() {
  <main class="workshop dark">
    <Stage figure={Figure(young_tree(2), :overhead)}/>
  </main>
}

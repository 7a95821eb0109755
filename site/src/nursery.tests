import test_tabs { css, open_tab, wait }
import ./driving {
  click_on, first_garden, garden_slot, low_branch, open_still_tab, open_with, plant, saved_keepsake,
}
import ./rules/garden { Garden }
import ./rules/plan { Plan }
import ./rules/samples { forked }
import ./rules/shape_keys { key_of }
import ./rules/species { Species }

with test_tabs

test "a new tree takes the pot, and the old one goes to the gallery" {
  tab = open_tab("/")
  tab.click("Rich")
  click_on(tab, low_branch)
  tab.click("New tree")
  expect tab.is_disabled("Plant it")
  tab.click("Black pine")
  tab.click("Plant it")
  tab.reload()
  garden = garden_slot(tab)
  expect garden.tree.species == Species.pine and garden.care.feed == :rich
  expect tab.has_text(css(".facts"), "Black pine") and tab.is_disabled("Cut it")
  expect tab.texts(css(".date")) == ["Summer, year 8"]
  expect tab.texts(css(".frame")) == ["The tree you gave up Japanese maple · Autumn, year 7"]
}

test "the tree that's picked is planted, and the one that's given up hangs as it was" {
  var old_garden = Garden(forked())
  old_garden.carry_out(Plan.cut(4))
  tab = open_with(old_garden)
  species = each(Species.all)
  plant(tab, species)
  expect garden_slot(tab).tree.species == species and not tab.is_visible("The nursery")
  expect saved_keepsake(tab, "given up {key_of(old_garden, Plan {})}")?.tree == old_garden.tree
}

test "looking round the nursery changes nothing" {
  tab = open_tab("/")
  tab.click("New tree")
  tab.click("Fuji cherry")
  tab.click("Show others")
  expect tab.is_disabled("Plant it")
  tab.click("Fuji cherry")
  tab.click("Keep my tree")
  expect garden_slot(tab).tree == first_garden().tree and tab.is_visible("Gallery (0)")
}

test "a tree stays in its pot if there's no room to hang it, and can be given up once there is" {
  tab = open_still_tab()
  tab.set_storage_full(true)
  plant(tab, :pine)
  wait(6s)
  said = tab.screen()
  tab.set_storage_full(false)
  tab.click("Rich")
  tab.reload()
  expect garden_slot(tab).tree.species == :maple and tab.is_visible("Gallery (0)")
  expect said.contains("Your tree couldn’t be saved in the gallery, so it’s still in its pot.")

  plant(tab, :pine)
  expect garden_slot(tab).tree.species == :pine and tab.is_visible("Gallery (1)")
}

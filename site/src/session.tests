// Whole sessions at the page, compared after each step with a plain model of the keeper's bench.
import random
import test_tabs { BrowserTab, css }
import ./driving { garden_slot, hide_for, listed, open_with, saved_keepsake }
import ./rules/calendar { date_of }
import ./rules/care { Care, Feed, Sun }
import ./rules/climbing { Step, climb }
import ./rules/garden { Garden }
import ./rules/growth { grown }
import ./rules/layout { radius }
import ./rules/plan { Mark, Plan }
import ./rules/samples { forked }
import ./rules/shape_keys { key_of }
import ./rules/tree { Tree }
import ./rules/wiring { most_bend }
import ./rules/work { worked }

with test_tabs

// Every hold of a tool comes with a way to end it, so that a short session makes many decisions.
type Ending = carry_out | leave_it | let_go | wait | go_on | mark

type Move =
  | hold(step: Step, is_wire: Bool, ending: Ending)
  | slide(seasons: Int)
  | care(Sun, Feed)
  | stay_away(hours: Int)
  | reload
  | unmark(pick: Int)
  | decide_plan(is_carried_out: Bool)
  | mark_again(pick: Int)

// A future in the gallery, as the tree and the plan that it would have grown from, and with what
// care.
data Shape { from: Tree, plan: Plan, care: Care }

data Model {
  tree: Tree,
  care: Care = Care {},
  marks: Map<Int, Mark> = Map(),
  chosen: Int? = none,
  is_wire: Bool = false,
  bend: Int = 0,
  ahead: Int = 12,
  hours_owed: Int = 0,
  gallery: List<Shape> = [],
}

// The marks, with the cut or bend that's in hand.
fn Model.plan(self) -> Plan? {
  branch = try @chosen
  if @is_wire and @bend == 0 { return none }
  var marks = copy @marks
  marks[branch] = if @is_wire { :wire(@bend) } else { :cut }
  Plan { marks }
}

fn Model.is_idle(self, id: Int) -> Bool {
  @marks.any((other, mark) => other != id and mark == :cut and @tree.is_within(id, other))
}

fn Model.let_go(edit self) { (@chosen, @bend) = (none, 0) }

// Each shape hangs once, and only comes down if its plan is carried out after all.
fn Model.decide(edit self, taken: Plan, passed_up: Plan) {
  (from, shape) = (copy @tree, Shape { from: @tree, plan: passed_up, care: @care })
  @gallery.retain(it => it != shape and not (it.from == from and it.plan == taken))
  @gallery.push(shape)
}

fn Model.pass(edit self, seasons: Int) {
  for _ in 0..seasons { @tree = grown(@tree, @care) }
  if seasons > 0 { @let_go() }
  tree = copy @tree
  @marks.retain((id, _) => tree.shoots.has(id))
  for id, edit mark in @marks {
    limit = most_bend(tree, id) / 5 * 5
    if mark is :wire(degrees) and degrees > limit { mark = :wire(limit) }
  }
}

// The tree that a plan leads to, and how many shoots fall on the way.
fn Model.future(self, plan: Plan, seasons: Int) -> (Tree, Int) {
  var tree = worked(@tree, plan), fallen = 0
  for _ in 0..seasons {
    next = grown(tree, @care)
    fallen += tree.ids().count(id => not next.shoots.has(id))
    tree = next
  }

  (tree, fallen)
}

fn Model.figures(self, plan: Plan) -> List<Text> {
  (tree, fallen) = @future(plan, @ahead)
  tips = tree.ids().count(id => tree.shoot(id).has_tip)
  ["{tips}", "{fallen}", "{(2.0 * radius(tree.shoot(0).wood)).to_fixed(1)} mm"]
}

fn expect_agreement(tab: BrowserTab, model: Model) {
  garden = garden_slot(tab)
  expect garden.tree == model.tree and garden.care == model.care
  expect tab.texts(css(".date")) == [date_of(model.tree.season)]
  expect garden.plan.marks == model.marks
  expect listed(tab).map(it => it.ends_with("(idle)"))
    == model.marks.keys().sorted().map(id => model.is_idle(id))
  marked = Plan { marks: model.marks }
  shown = match model.plan() {
    some(plan) => (model.figures(marked), model.figures(plan))
    none if model.marks.is_empty() => (model.figures(Plan {}), List<Text>())
    none => (model.figures(Plan {}), model.figures(marked))
  }

  expect (tab.texts(css(".baseline dd")), tab.texts(css(".planned dd"))) == shown
  expect tab.is_visible("Gallery ({model.gallery.size})")
}

// The gallery has the whole three years of each plan, wherever the slider was.
fn expect_keepsakes(tab: BrowserTab, model: Model) {
  for shape in model.gallery {
    var garden = Garden(shape.from)
    garden.care = shape.care
    keepsake = saved_keepsake(tab, key_of(garden, shape.plan))
    expect keepsake?.tree == Model { tree: shape.from, care: shape.care }.future(shape.plan, 12).0
    expect keepsake?.sun == shape.care.sun and keepsake?.decided_in == shape.from.season
  }
}

table key_for(step: Step) -> Str {
  :outward  => "up"
  :inward   => "down"
  :next     => "right"
  :previous => "left"
}

fn hold(tab: BrowserTab, edit model: Model, step: Step, is_wire: Bool) {
  tab.focus(css(".stage"))
  for key in [if is_wire { "w" } else { "s" }, "up", key_for(step), "."] { tab.press(key) }
  for it in [Step.outward, step] {
    next = climb(model.tree, model.chosen, it)
    if next != model.chosen { (model.chosen, model.bend) = (next, 0) }
  }

  model.is_wire = is_wire
  if is_wire and model.bend + 5 <= most_bend(model.tree, model.chosen else 0) { model.bend += 5 }
}

fn end(tab: BrowserTab, edit model: Model, ending: Ending) {
  plan = model.plan()
  match ending {
    :mark | :carry_out if ending == :mark or not model.marks.is_empty() => {
      tab.press(if ending == :mark { "m" } else { "enter" })
      model.marks = (plan else return).marks
    }
    :mark | :carry_out => {
      tab.press("enter")
      planned = plan else return
      model.decide(planned, Plan {})
      model.tree = worked(model.tree, planned)
    }
    :leave_it | :wait => {
      tab.press(if ending == :wait { "n" } else { "l" })
      if plan is some(planned) and model.marks.is_empty() { model.decide(Plan {}, planned) }
      if ending == :wait { model.pass(1) }
    }
    :let_go => tab.press("escape")
    :go_on => return
  }

  model.let_go()
  expect_keepsakes(tab, model)
}

fn decide_plan(tab: BrowserTab, edit model: Model, is_carried_out: Bool) {
  if model.marks.is_empty() { return }
  button = if is_carried_out { "Carry out the plan" } else { "Pass it up" }
  expect tab.is_disabled(button) == (model.chosen is not none)
  if model.chosen is not none { return }
  tab.click(button)
  work = Plan { marks: model.marks.filter((id, _) => not model.is_idle(id)) }
  if is_carried_out {
    model.decide(work, Plan {})
    model.tree = worked(model.tree, work)
  } else {
    model.decide(Plan {}, work)
  }

  model.marks.clear()
  expect_keepsakes(tab, model)
}

// It picks among the dozen shapes that are shown, counting from the newest.
fn mark_again(tab: BrowserTab, edit model: Model, pick: Int) {
  if model.gallery.is_empty() { return }
  place = pick % min(model.gallery.size, 12)
  passed_up = copy model.gallery[model.gallery.size - 1 - place].plan.marks
  var is_any_marked = false
  for id, mark in passed_up {
    shoot = model.tree.shoots.get(id) else continue
    if mark != :cut and shoot.wire is not none { continue }
    model.marks[id] = match mark {
      :cut => :cut
      :wire(degrees) => :wire(min(degrees, most_bend(model.tree, id) / 5 * 5))
    }

    is_any_marked = true
  }

  tab.click(css("li:nth-child({place + 1}) > .frame"))
  expect tab.is_visible("Mark it again") == not passed_up.is_empty()
  expect passed_up.is_empty() or tab.is_enabled("Mark it again") == is_any_marked
  tab.click(if is_any_marked { "Mark it again" } else { "Close" })
  if is_any_marked { model.let_go() }
  expect_keepsakes(tab, model)
}

fn play(moves: [Move]) {
  tab = open_with(Garden(forked()), screen: :still)
  var model = Model { tree: forked() }
  for move in moves {
    match move {
      :hold(step, is_wire, ending) => {
        hold(tab, edit model, step, is_wire)
        expect_agreement(tab, model)
        end(tab, edit model, ending)
      }
      :slide(ahead) => {
        tab.type("Seasons ahead", "{ahead}")
        model.ahead = ahead
      }
      :care(sun, feed) => {
        tab.click(sun.label)
        tab.click(feed.label)
        model.care = Care { sun, feed }
      }
      :stay_away(hours) => {
        hide_for(tab, 1h * hours)
        model.pass((model.hours_owed + hours) / 6)
        model.hours_owed = (model.hours_owed + hours) % 6
      }
      :reload => {
        tab.reload()
        model = Model { ..model, chosen: none, is_wire: false, bend: 0, ahead: 12 }
      }
      :unmark(pick) => {
        if model.marks.is_empty() { continue }
        place = pick % model.marks.size
        tab.click("Unmark {place + 1}")
        model.marks.swap_remove(model.marks.keys().sorted()[place])
      }
      :decide_plan(is_carried_out) => decide_plan(tab, edit model, is_carried_out)
      :mark_again(pick) => mark_again(tab, edit model, pick)
    }

    expect_agreement(tab, model)
  }
}

test "a session with every kind of move shows, saves and passes up what the model does" {
  set_time_limit(120s)
  play([
    :slide(7),
    :hold(:next, false, :leave_it),
    :care(:overhead, :rich),
    :hold(:next, false, :leave_it),
    :hold(:outward, true, :go_on),
    :care(:left, :rich),
    :stay_away(4),
    :hold(:outward, true, :carry_out),
    :hold(:outward, false, :go_on),
    :stay_away(9),
    :hold(:inward, false, :wait),
    :hold(:outward, false, :carry_out),
    :reload,
    :hold(:previous, true, :let_go),
    :stay_away(5),
    :hold(:next, false, :mark),
    :hold(:outward, true, :carry_out),
    :hold(:outward, false, :go_on),
    :decide_plan(true),
    :hold(:outward, false, :mark),
    :unmark(0),
    :hold(:outward, false, :wait),
    :decide_plan(false),
    :hold(:outward, true, :mark),
    :hold(:inward, true, :mark),
    :reload,
    :decide_plan(true),
    :mark_again(0),
    :mark_again(1),
  ])
}

fn any_move(edit dice: random.Rng) -> Move {
  match dice.below(10) {
    0 => :slide(dice.below(13))
    1 => :care(Sun.all[dice.below(3)], Feed.all[dice.below(2)])
    2 | 3 => :stay_away(dice.below(15))
    4 => :reload
    else => :hold(Step.all[dice.below(4)], dice.below(2) == 0, Ending.all[dice.below(5)])
  }
}

// Each session runs in Chromium, so these are a few long ones, and not hundreds of generated ones.
test "so do sessions of random moves" {
  set_time_limit(180s)
  var dice = random.new(each(0..6)), moves = List<Move>()
  for _ in 0..20 { moves.push(any_move(edit dice)) }
  play(moves)
}

test "and so do those of a keeper who plans" {
  set_time_limit(180s)
  var dice = random.new(each(0..4)), moves = List<Move>()
  for _ in 0..24 {
    // A hold that goes on reaches further out with the next.
    moves.push(match dice.below(10) {
      0..=3 => :hold(Step.all[dice.below(4)], dice.below(3) > 0, :mark)
      4 => :hold(Step.all[dice.below(4)], false, :go_on)
      5 => :unmark(dice.below(9))
      6 | 7 => :decide_plan(dice.below(2) == 0)
      else => any_move(edit dice)
    })
  }

  play(moves)
}

test "and of one who goes back to what they passed up" {
  set_time_limit(180s)
  var dice = random.new(each(0..4)), moves = List<Move>()
  for _ in 0..24 {
    moves.push(match dice.below(10) {
      0 | 1 => :hold(Step.all[dice.below(4)], dice.below(2) == 0, :leave_it)
      2 => :hold(Step.all[dice.below(4)], dice.below(2) == 0, :mark)
      3 | 4 => :decide_plan(dice.below(2) == 0)
      5..=7 => :mark_again(dice.below(12))
      else => any_move(edit dice)
    })
  }

  play(moves)
}

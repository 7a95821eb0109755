import widgets/dialog
import widgets/toasts
import ./bench
import ./commands
import ./decisions
import ./gallery
import ./planting
import ./rules/garden { Garden }
import ./rules/time { Time }
import ./saving
import ./views/almanac { Almanac, WaitButton }
import ./views/care_panel { CarePanel }
import ./views/decision {
  CarryOutButton, CarryOutPlanButton, Decision, MarkButton, PassUpButton, PlanDecision,
}
import ./views/desk_footer { DeskFooter }
import ./views/futures { Futures }
import ./views/gallery_wall { GalleryWall, MarkAgainButton, TakeDownButton }
import ./views/lesson { Lesson }
import ./views/modal { Modal }
import ./views/nudges { Nudges }
import ./views/nursery_dialog { PlantButton }
import ./views/plan_panel { PlanPanel, UnmarkButton }
import ./views/stage { Stage }
import ./views/toolbox { Toolbox }
import ./visits

// Previewing never changes the tree. These claims cover every handler and task, on any part of the
// page. The garden is kept as text, and only these functions may write any. The gallery uses
// files, apart from one number.
claim never uses Storage.set except [
  saving.save_change,
  saving.save_seasons,
  saving.save_time,
  gallery.take_number,
  Storage.set_file,
]

// Coming, staying and leaving never save a change, and of those only coming can save the tree.
claim never uses saving.save_time except [visits.catch_up, visits.check_in]
claim never uses saving.save_seasons except [visits.catch_up]

claim never uses saving.save_change except [
  decisions.carry_out,
  decisions.carry_out_plan,
  decisions.pass_up_plan,
  decisions.wait_a_season,
  planting.plant,
  decisions.move_sun,
  decisions.change_feed,
  decisions.mark,
  decisions.mark_again,
  decisions.unmark,
]

// Each of those is only reached from its own button, from a key, or by coming and going.
claim never uses decisions.carry_out except [CarryOutButton, commands.run]
claim never uses decisions.carry_out_plan except [CarryOutPlanButton]
claim never uses decisions.pass_up_plan except [PassUpButton]
claim never uses decisions.wait_a_season except [WaitButton, commands.run]
claim never uses planting.plant except [PlantButton]
claim never uses visits.catch_up except [visits.welcome_back]
claim never uses visits.check_in except [visits.keep_checking_in, visits.leave]
claim never uses decisions.move_sun except [CarePanel]
claim never uses decisions.change_feed except [CarePanel]
claim never uses decisions.mark except [MarkButton, commands.run]
claim never uses decisions.mark_again except [MarkAgainButton]
claim never uses decisions.unmark except [UnmarkButton]
claim never uses commands.run except [commands.press_anywhere, commands.press_on_the_tree]

// Enter only cuts while the tree itself has the focus.
claim never uses commands.press_on_the_tree except [Stage]

// Each of them keeps to its own job, so marking or trying other care doesn't cut, age or replace
// the tree.
claim never uses Garden.carry_out except [decisions.carry_out, decisions.carry_out_plan]
claim never uses Garden.pass_seasons except [decisions.wait_a_season, Garden.arrive]
claim never uses Garden.replant except [planting.replace_tree]
claim never uses Garden.arrive except [visits.catch_up]
claim never uses Garden.mark except [decisions.mark, Garden.mark_again]
claim never uses Garden.mark_again except [decisions.mark_again]
claim never uses Garden.unmark except [decisions.unmark]

claim never uses Garden.clear_marks except [
  decisions.pass_up_plan,
  Garden.carry_out,
  Garden.replant,
]

claim never uses Time.checked_in except [visits.check_in, Garden.arrive]
claim never uses Time.restarted except [Garden.replant]

// The pot's tree is only replaced once the gallery has it on disk.
claim before planting.replace_tree(hung, _) { gallery.record_given_up(hung) returned true }

// Only a decision, or a shape's own button, hangs it or takes it down.
claim never uses gallery.record except [
  decisions.carry_out,
  decisions.carry_out_plan,
  decisions.leave_it,
  decisions.pass_up_plan,
]

claim never uses decisions.leave_it except [Decision, commands.run, decisions.wait_a_season]
claim never uses gallery.record_given_up except [planting.plant]
claim never uses gallery.forget_given_up except [planting.plant]
claim never uses gallery.forget except [TakeDownButton]

// Every dialog opens at its top.
claim never uses dialog.Dialog except [Modal]

// A window that gets the focus is a return too. Page tests can show a tab, but can't do that.
claim before Window.wait_for(events) { events.has("visibilitychange") == events.has("focus") }

view Page() {
  <div class="dark" on.keydown={commands.press_anywhere(event)}>
    <main class="workshop">
      <div class="alcove">
        <Stage/>
        <Nudges/>
        <Almanac/>
      </div>
      <aside class="desk">
        <h1>"The Bonsai’s Possible Futures"</h1>
        <Toolbox/>
        <Futures/>
        <Decision/>
        if bench.has_marks { <PlanDecision/> }
        <Lesson/>
        if bench.has_marks { <PlanPanel/> }
        <CarePanel/>
        <DeskFooter/>
      </aside>
    </main>
    <GalleryWall/>
    <toasts.ToastList/>
  </div>
}

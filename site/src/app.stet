import widgets/shortcuts
import widgets/toasts
import ./commands
import ./views/almanac { Almanac }
import ./views/care_panel { CarePanel }
import ./views/decision { Decision }
import ./views/desk_footer { DeskFooter }
import ./views/futures { Futures }
import ./views/gallery_wall { GalleryWall }
import ./views/lesson { Lesson }
import ./views/nudges { Nudges }
import ./views/stage { Stage }
import ./views/toolbox { Toolbox }

view Page() {
  var keys = shortcuts.Listener()

  <div
    class="dark"
    on.keydown={if @keys.press(event, commands.anywhere) is some(action) { commands.run(action) }}
  >
    <main class="workshop">
      <div class="alcove">
        <Stage/>
        <Nudges/>
        <Almanac/>
      </div>
      <aside class="desk">
        <h1>"The Bonsai’s Possible Futures"</h1>
        <Toolbox/>
        <Futures/>
        <Decision/>
        <Lesson/>
        <CarePanel/>
        <DeskFooter/>
      </aside>
    </main>
    <GalleryWall/>
    <toasts.ToastList/>
  </div>
}

import ./bench
import ./views/almanac { Almanac }
import ./views/care_panel { CarePanel }
import ./views/stage { Stage }

view Page() {
  <div class="dark">
    <main class="workshop">
      <div class="alcove">
        <Stage figure={bench.today}/>
        <Almanac/>
      </div>
      <aside class="desk">
        <h1>"The Bonsai’s Possible Futures"</h1>
        <CarePanel/>
      </aside>
    </main>
  </div>
}

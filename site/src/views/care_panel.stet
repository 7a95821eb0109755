// The care that the tree gets every season, until it's changed.
import ../bench
import ../decisions
import ../rules/care { Feed, Sun }

pub view CarePanel() {
  <section class="care" aria-label="Care">
    <div>
      <h3 id="sun">"Sun"</h3>
      <div class="segmented" role="group" aria-labelledby="sun">
        for sun in Sun.all {
          <button aria-pressed={bench.garden.care.sun == sun} on.click={decisions.move_sun(sun)}>
            {sun.label}
          </button>
        }
      </div>
    </div>
    <div>
      <h3 id="feed">"Feed"</h3>
      <div class="segmented" role="group" aria-labelledby="feed">
        for feed in Feed.all {
          <button
            aria-pressed={bench.garden.care.feed == feed}
            on.click={decisions.change_feed(feed)}
          >
            {feed.label}
          </button>
        }
      </div>
    </div>
    <p class="assumption muted">
      "Previews assume {bench.garden.care.sun.phrase}, {bench.garden.care.feed.phrase} and no further work."
    </p>
  </section>
}

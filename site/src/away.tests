// Seasons come from time away, and never from time at the page.
import test_tabs { BrowserTab, css, open_tab, wait }
import ./driving { click_on, low_branch }

with test_tabs

// Without the weather, a long wait has no frames to draw.
fn open_still_tab() -> BrowserTab {
  tab = open_tab("/")
  tab.set_reduced_motion(true)
  tab
}

fn date_on(tab: BrowserTab) -> Text { tab.texts(css(".date")).join("") }

test "three days at the page bring no season at the next look away, or at a reload" {
  set_time_limit(120s)
  tab = open_still_tab()
  wait(72h)
  click_on(tab, low_branch)
  tab.click("Cut it")
  if each(true, false) {
    tab.hide()
    wait(5s)
    tab.show()
  } else {
    tab.reload()
  }

  expect date_on(tab) == "Autumn, year 7" and not tab.has_text(css("body"), "Welcome back")
}

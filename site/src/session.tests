// These leave the page and come back to it.
import test_tabs { BrowserTab, css, wait }
import ./looking { open_mountain }

with test_tabs

fn reload(tab: BrowserTab) {
  tab.reload()
  tab.set_gpu_drawing(false)
  wait(200ms)
}

// The first mountain after a minute, with its D4 held and its acid gone.
fn open_tuned() -> BrowserTab {
  tab = open_mountain()
  wait(59.8s)
  expect tab.texts(css(".note")).sorted() == ["A3", "A3", "D4"]
  tab.click("Hold D4")
  tab.click("Take down all drips")
  wait(30s)
  tab
}

test "a reload gives back the notes, with the same one held, and says nothing" {
  set_time_limit(10m)
  tab = open_tuned()
  names = tab.texts(css(".note"))
  reload(tab)
  expect tab.texts(css(".note")) == names and tab.texts(css(".note[aria-pressed=true]")) == ["D4"]
  expect tab.count(css(".toast")) == 0
}

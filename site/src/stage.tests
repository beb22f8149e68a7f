// These use the names and the picture as a finger would.
import test_tabs { BrowserTab, css, wait }
import ./grid
import ./looking { finger_tap, open_phone, playing, twin }

with test_tabs

test "on a phone, a tap on the left drip takes it down and leaves the D4 held" {
  set_time_limit(10m)
  (width, height) = each((320, 568), (568, 320))
  [summit, left, right] = twin(0).drips.all else panic("there are three drips")
  tab = open_phone(width, height)
  wait(59.8s)
  tab.tap("Hold D4")
  wait(200ms)
  expect not tab.bounding_box("Hold D4").overlaps(tab.bounding_box(css("header")))

  finger_tap(tab, grid.center(left.cell))
  wait(200ms)
  expect tab.texts(css(".note[aria-pressed=true]")) == ["D4"]
  expect playing(tab).erosion.drips.all == [summit, right]
}

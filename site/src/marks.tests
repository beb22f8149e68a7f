import test_tabs { TestColor, wait }
import ./helpers { carve, note, save_of, untouched }
import ./looking { color_at, is_white, look }
import ./visiting { draw_saved, tap }

fn is_kept_blue(color: TestColor) -> Bool { color.b > 220 and color.r < 90 }

test "the picture marks the picked cave, and the rock that's kept for as long as it's kept"
    with test_tabs {
  set_time_limit(10m)

  // A wall that's one cell thick parts a cave of 240 cells from one of 200 below it.
  var land = untouched()
  (upper, lower) = (carve(edit land, 100, 240, false), carve(edit land, 113, 200, false))
  land.set_target(upper, note("F4"))
  [wall, roof, floor] =
    [112, 99, 123].map(row => grid.center(grid.cell_at(210, row))) else panic("three rows")
  tab = draw_saved(save_of(land), 960, 600)
  look(tab)
  expect is_kept_blue(color_at(tab, wall)) and not is_kept_blue(color_at(tab, roof))
  expect not is_white(color_at(tab, roof))

  tab.click("Tune")
  wait(200ms)
  tap(tab, grid.center(upper))
  wait(200ms)
  tab.click("D4")
  look(tab)
  expect is_white(color_at(tab, wall)) and is_white(color_at(tab, roof))
  expect not is_white(color_at(tab, floor))

  tap(tab, grid.center(lower))
  wait(200ms)
  tab.click("C1")
  look(tab)
  expect is_kept_blue(color_at(tab, wall)) and is_white(color_at(tab, floor))
  expect not is_white(color_at(tab, roof))
}

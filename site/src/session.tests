// These see that the page goes on, and obeys, whether or not it has a GPU.
import test_tabs { css, open_tab, wait }
import ./helpers { largest_sealed_cave, twin }
import ./looking { at_depth, color_at, is_dark, is_green, is_violet, look, share }
import ./visiting { open_mountain }

with test_tabs

test "a browser with no GPU is told so" {
  expect open_tab("/").is_visible("This page needs a browser that has WebGPU.")
}

test "the caves outlast the loss of the GPU, and go only when a new mountain is confirmed" {
  set_time_limit(10m)
  cave = largest_sealed_cave(twin(8))
  tab = open_mountain()
  wait(8s)
  tab.click("Take down all drips")
  tab.press("n")
  tab.click("Cancel")
  tab.lose_gpu(missing_for: 1s)
  wait(2.2s)
  look(tab)
  expect share(tab, cave, color => is_dark(color) or is_green(color)) > 0.6
  expect is_violet(color_at(tab, at_depth(215, 110)))

  tab.click("New mountain")
  tab.click("Leave it")
  look(tab)
  expect share(tab, cave, color => is_dark(color) or is_green(color)) < 0.3
}

test "a mountain that's left while the GPU is gone takes its notes with it" {
  set_time_limit(10m)
  tab = open_mountain()
  wait(10.6s)
  tab.lose_gpu(missing_for: 1m)
  wait(200ms)
  expect tab.is_visible("Hold D5")

  tab.click("New mountain")
  tab.click("Leave it")
  wait(200ms)
  expect not tab.is_visible("Hold D5")
}

// All that the page says once these have been clicked, and how many notes it shows as held.
fn shown_after(clicks: Str, has_gpu: Bool) -> (List<Text>, Int) {
  // Each has a browser of its own, or it would find the other's mountain.
  tab = open_mountain(browser: if has_gpu { "with" } else { "without" })
  wait(12.4s)
  if not has_gpu { tab.lose_gpu(missing_for: 1m) }
  for label in clicks.split(',') {
    wait(200ms)
    tab.click(label)
  }

  wait(200ms)
  shown = (tab.texts(css(".name, header p")), tab.count(css(".name[aria-pressed=true]")))
  tab.close()
  shown
}

test "the page answers an order in the same way, with its GPU or without" {
  set_time_limit(10m)
  clicks = each("Hold C5", "Hold C5,Hold C5", "Take down all drips", "New mountain,Leave it")
  expect shown_after(clicks, true) == shown_after(clicks, false)
}

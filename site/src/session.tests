// These leave the page and come back to it.
import test_tabs { BrowserTab, css, wait }
import ./looking { open_mountain }

with test_tabs

fn reload(tab: BrowserTab) {
  tab.reload()
  tab.set_gpu_drawing(false)
  wait(200ms)
}

// The first mountain after a minute, with its D4 held and its acid gone.
fn open_tuned() -> BrowserTab {
  tab = open_mountain()
  wait(59.8s)
  expect tab.texts(css(".note")).sorted() == ["A3", "A3", "D4"]
  tab.click("Hold D4")
  tab.click("Take down all drips")
  wait(30s)
  tab
}

test "a reload gives back the notes, with the same one held, and says nothing" {
  set_time_limit(10m)
  tab = open_tuned()
  names = tab.texts(css(".note"))
  reload(tab)
  expect tab.texts(css(".note")) == names and tab.texts(css(".note[aria-pressed=true]")) == ["D4"]
  expect tab.count(css(".toast")) == 0
}

// Each note's name and place, the held ones, the sliders and any messages.
fn shown(tab: BrowserTab) -> List<Text> {
  places = tab.bounding_boxes(css(".note, h1")).map(box => "{box.x.round()}, {box.y.round()}")
  tab.texts(css(".note, .toast"))
    + places
    + tab.texts(css(".note[aria-pressed=true]"))
    + ["Acid strength", "Drip rate", "Wind"].map(slider => tab.value(slider))
}

type Deed = click(Text) | slide(Text, Text)

const deeds: List<Deed> = [
  :click("Hold C5"),
  :slide("Wind", "0"),
  :slide("Acid strength", "10"),
  :click("Hold C5"),
  :slide("Drip rate", "120"),
  :click("Take down all drips"),
  :click("New mountain,Leave it"),
]

test "whatever was done last, and however the page was left, it comes back the same" {
  set_time_limit(10m)
  closes = each(false, true)
  var tab = open_mountain()
  wait(13.8s)
  for deed in deeds {
    // Without a GPU, the world stands still to be compared.
    tab.lose_gpu(missing_for: 1m)
    match deed {
      :click(labels) => for label in labels.split(',') { tab.click(label) }
      :slide(slider, value) => tab.type(slider, value)
    }

    wait(200ms)
    before = shown(tab)
    if closes {
      tab.close()
      tab = open_mountain()
    } else {
      reload(tab)
    }

    expect shown(tab) == before
  }
}

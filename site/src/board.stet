// The window, as names are put in it, and the three searches for a place there. Each finds one
// that's clear of the drips and the names so far, and they differ in what else it's clear of.
// placing.stet says which a name gets.
import shading { Vec2 }
import ./backdrop { Backdrop, Strip }
import ./gaps { Gaps }
import ./plot { Plot }
import ./vacancy { Vacancy }

// A name goes up to this many pixels out of its way to find open sky.
const longest_detour = 140

// `taken` has the drips and the names so far. It only grows, so `gaps` and `vacancies` can keep
// what they've learned from one search to the next.
pub type Board {
  pub readonly backdrop: Backdrop,
  caves: List<Plot>,
  dents: List<Plot>,
  taken: List<Plot>,
  gaps: Gaps = Gaps(),
  vacancies: List<KnownVacancy> = [],
}

// A vacancy is slow to make, so all the names of one size share it, if they want the same margin.
// It knows of the first `taken_count` plots that were taken.
data KnownVacancy { size: Vec2, margin: Int, vacancy: Vacancy, taken_count: Size = 0 }

pub fn Board.new(backdrop: Backdrop, hollows: [Strip], drips: [Plot]) -> Board {
  Board {
    backdrop,
    caves: hollows.filter(strip => not strip.is_dent).map(strip => backdrop.plot_of(strip)),
    dents: hollows.filter(strip => strip.is_dent).map(strip => backdrop.plot_of(strip)),
    taken: drips,
  }
}

pub fn Board.put(edit self, plot: Plot) -> Plot {
  @taken.push(plot)
  plot
}

// Whether it hides the text, or a cave that can be picked.
pub fn Board.hides_something(self, plot: Plot) -> Bool {
  plot.overlaps(@backdrop.text()) or @caves.any(cave => cave.overlaps(plot))
}

pub fn Board.is_clear(self, plot: Plot, ignoring: Plot? = none) -> Bool {
  not @taken.any(other => other.overlaps(plot) and ignoring != other) and not @hides_something(plot)
}

// The nearest place that hides neither the text nor the rock, if there's one close by.
pub fn Board.find_sky(self, home: Plot) -> Plot? {
  // These lie on a spiral, which covers a disc evenly from its middle outward.
  for k in 0..400 {
    offset = shading.direction(F32(k) * 2.4) * (F32(k) / 400).sqrt() * longest_detour
    plot = Plot { ..home, center: home.center + offset }.within(@backdrop.layout)
    if not @taken.any(other => other.overlaps(plot)) and @backdrop.is_open_sky(plot) { return plot }
  }

  none
}

// The nearest place that hides neither the text nor a cave, however far away. With a margin, it's
// that many pixels clear of the caves, and of the dents too.
pub fn Board.find_vacancy(edit self, home: Plot, margin: Int = 0) -> Plot? {
  k = @vacancies.find_where(known => known.size == home.size and known.margin == margin) else {
    @vacancies.push(KnownVacancy {
      size: home.size,
      margin,
      vacancy: @new_vacancy(home.size, margin),
    })

    @vacancies.size - 1
  }

  edit known = @vacancies[k]
  for other in @taken[known.taken_count..] { known.vacancy.keep_off(other) }
  known.taken_count = @taken.size
  known.vacancy.nearest(home.center)
}

fn Board.new_vacancy(self, size: Vec2, margin: Int) -> Vacancy {
  var vacancy = Vacancy(size, @backdrop.layout)
  vacancy.keep_off(@backdrop.text())
  for hollow in if margin > 0 { @caves + @dents } else { @caves } {
    vacancy.keep_off(Plot { ..hollow, size: hollow.size + F32(margin * 2) })
  }

  vacancy
}

// Any place, whatever it hides. It's right beside another name or a drip, and so wastes no room.
pub fn Board.find_gap(edit self, home: Plot) -> Plot? { @gaps.find(home, @taken, @backdrop.layout) }

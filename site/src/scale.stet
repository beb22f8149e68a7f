// The note that a chamber of a given size sounds. The pitch rests on a note of the D minor
// pentatonic scale while the chamber grows a little, and then slides down to the next one.
import ./grid

// Pitches are whole numbers, in millionths of a semitone, and are numbered as MIDI's are.
pub const semitone = 1_000_000

// A chamber's size, in cells.
pub type Volume = Size

// These are D6, and the C1 of a mountain that's all hollow.
pub const highest_note = 86
pub const lowest_note = 24

const note_names: List<Text> = ["C", "C♯", "D", "E♭", "E", "F", "F♯", "G", "A♭", "A", "B♭", "B"]

// The semitones from each note of the scale to the one below it, going down from D.
const intervals = [2, 3, 2, 2, 3]

// The pitch falls by `slope` for each of the `length` cells that a chamber gains beyond `start`.
data Slide { start: u32, length: u16, slope: u32 }

const slides: List<Slide> = plan_slides()

// Each note needs a chamber about a third larger than the last. With smaller steps, the scale would
// pass out of earshot before a mountain was hollow.
fn plan_slides() -> List<Slide> {
  var planned = List<Slide>(), start = 31
  while start < grid.cell_count {
    interval = intervals[planned.size % intervals.size]
    length = start / 30
    slope = interval * semitone / length
    planned.push(Slide { start: u32(start), length: u16(length), slope: u32(slope) })
    start += start / 3
  }

  planned
}

fn Slide.fall(self, volume: Volume) -> Int { (Int(volume) - @start).clamp(0, @length) * @slope }

// Taking off the volume itself keeps a resting note sinking, by far too little to put it out of
// tune.
pub fn pitch(volume: Volume) -> Int {
  highest_note * semitone - slides.sum(slide => slide.fall(volume)) - volume
}

// That sinking is enough to meet this, though nobody could hear it.
pub proof fn larger_is_deeper(smaller: Volume, larger: Volume) {
  require smaller < larger
  claim pitch(larger) < pitch(smaller)
}

// A cent is a hundredth of a semitone, which is too little to hear.
const cent = semitone / 100

// Growing by a third lowers the note by about a whole tone or more.
pub proof fn growth_is_heard(smaller: Volume, larger: Volume) {
  require smaller >= 24 and smaller * 4 <= larger * 3 and larger <= grid.cell_count
  claim pitch(smaller) - pitch(larger) >= 190 * cent

  if smaller < 2_000 { small_cave_deepens(smaller) } else { large_cave_deepens(smaller) }
  least = (smaller * 4).ceil_div(3)
  if least < larger { larger_is_deeper(least, larger) }
}

// There are too many slides for the prover to go through in one lemma.
proof fn small_cave_deepens(volume: Volume) {
  require 24 <= volume < 2_000
  claim pitch(volume) - pitch((volume * 4).ceil_div(3)) >= 190 * cent
}

proof fn large_cave_deepens(volume: Volume) {
  require 2_000 <= volume <= grid.cell_count * 3 / 4
  claim pitch(volume) - pitch((volume * 4).ceil_div(3)) >= 190 * cent
}

// No mountain has this many cells that can dissolve.
pub proof fn scale_runs_from_d6_to_c1(volume: Volume) {
  require volume <= 50_000
  claim 24 * semitone - 9 * cent < pitch(volume) <= 86 * semitone
}

// Hearing ends at 20 Hz, which is a little under 49 cents above E♭0.
const lowest_audible = 15 * semitone + 49 * cent

// Even a cave that filled the grid could be heard.
pub proof fn no_size_is_out_of_earshot(volume: Volume) {
  require volume <= grid.cell_count
  claim pitch(volume) >= lowest_audible
}

// A note of the scale, numbered as MIDI's are.
pub type Note = Int where lowest_note <= it <= highest_note and it % 12 is 0 | 2 | 5 | 7 | 9

// The scale, going down.
pub const notes: List<Note> =
  List.filled_by(highest_note - lowest_note + 1, k => highest_note - k).filter_map(n => Note.of(n))

// The sizes at which the pitch rests on a note, between one slide and the next. That both ends are
// in tune is checked as the page is built.
pub data Rest { note: Note, smallest: Volume, largest: Volume }
  where pitch(smallest) < note * semitone + 6 * cent and pitch(largest) > note * semitone - 6 * cent

const rests: List<Rest> = List.filled_by(notes.size, k => Rest {
  note: notes[k],
  smallest: if k == 0 { 1 } else { slides[k - 1].start + slides[k - 1].length },
  largest: slides[k].start,
})

pub fn rest_of(note: Note) -> Rest {
  claim result.note == note

  rests.first_where(rest => rest.note == note) else panic("every note has a rest")
}

pub fn rests_on(volume: Volume, note: Note) -> Bool {
  rest_of(note).smallest <= volume <= rest_of(note).largest
}

pub fn has_passed(volume: Volume, note: Note) -> Bool { volume > rest_of(note).largest }

// A chamber that rests on a note is in tune with it, and one that hasn't passed it isn't flat.
pub proof fn rests_are_in_tune(volume: Volume, note: Note) {
  claim if rests_on(volume, note) { (pitch(volume) - note * semitone).abs() < 6 * cent }
  claim if not has_passed(volume, note) { pitch(volume) > note * semitone - 6 * cent }

  rest = rest_of(note)
  if rest.smallest < volume { larger_is_deeper(rest.smallest, volume) }
  if volume < rest.largest { larger_is_deeper(volume, rest.largest) }
}

// How near a chamber is to resting on a note, in percent. It's 100 only once it has got there.
pub fn progress(volume: Volume, note: Note) -> Int {
  claim 0 <= result <= 100 and (result == 100) == (volume >= rest_of(note).smallest)

  min(volume * 100 / rest_of(note).smallest, 100)
}

pub fn hertz(of_pitch: Int) -> F64 {
  440.0 * F64(2.0).pow((F64(of_pitch) / F64(semitone) - 69.0) / 12.0)
}

// The name of the nearest note, such as "A4".
pub fn name(of_pitch: Int) -> Text {
  note = (of_pitch + semitone / 2) / semitone
  "{note_names[note.floor_mod(12)]}{note / 12 - 1}"
}

pub fn note_name(note: Note) -> Text { name(note * semitone) }

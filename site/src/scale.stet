// The note that a chamber of a given size sounds. The pitch rests on a note of the D minor
// pentatonic scale while the chamber grows a little, and then slides down to the next one.
import ./grid

// Pitches are whole numbers, in millionths of a semitone, and are numbered as MIDI's are.
pub const semitone = 1_000_000

// A chamber's size, in cells.
pub type Volume = Size

// These are A5 and D1.
pub const highest_note = 81
pub const lowest_note = 26

const note_names: List<Text> = ["C", "C♯", "D", "E♭", "E", "F", "F♯", "G", "A♭", "A", "B♭", "B"]

// The semitones from each note of the scale to the one below it, going down from A.
const intervals = [2, 2, 3, 2, 3]

// The pitch falls by `slope` for each of the `length` cells that a chamber gains beyond `start`.
data Slide { start: u16, length: u16, slope: u32 }

const slides: List<Slide> = plan_slides()

// Each note needs a chamber about a quarter larger than the last, so doubling one drops it by three
// notes.
fn plan_slides() -> List<Slide> {
  var planned = List<Slide>(), note = highest_note, start = 90
  while note > lowest_note {
    interval = intervals[planned.size % intervals.size]
    length = start / 40
    slope = interval * semitone / length
    planned.push(Slide { start: u16(start), length: u16(length), slope: u32(slope) })
    note -= interval
    start += start / 4
  }

  planned
}

fn Slide.fall(self, volume: Volume) -> Int { (Int(volume) - @start).clamp(0, @length) * @slope }

// Taking off the volume itself keeps a resting note sinking, by far too little to put it out of
// tune.
pub fn pitch(volume: Volume) -> Int {
  highest_note * semitone - slides.sum(slide => slide.fall(volume)) - volume
}

// That sinking is enough to meet this, though nobody could hear it.
pub proof fn larger_is_deeper(smaller: Volume, larger: Volume) {
  require smaller < larger
  claim pitch(larger) < pitch(smaller)
}

// A cent is a hundredth of a semitone, which is too little to hear.
const cent = semitone / 100

// Between the ends of the scale, growing by a quarter lowers the note by about a whole tone or
// more.
pub proof fn growth_is_heard(smaller: Volume, larger: Volume) {
  require 73 <= smaller <= 12_135 and larger * 4 >= smaller * 5
  claim pitch(smaller) - pitch(larger) >= 190 * cent
}

// At each end of the scale, growth can't be heard. But no cave's note is out of earshot.
pub proof fn scale_runs_from_a5_to_d1(volume: Volume) {
  require volume <= grid.cell_count
  claim 26 * semitone - 9 * cent < pitch(volume) <= 81 * semitone
  claim (pitch(volume) > 81 * semitone - cent) == (volume <= 90)
  claim (pitch(volume) <= 26 * semitone) == (volume >= 12_334)
}

pub fn hertz(of_pitch: Int) -> F64 {
  440.0 * F64(2.0).pow((F64(of_pitch) / F64(semitone) - 69.0) / 12.0)
}

// The name of the nearest note, such as "A4".
pub fn name(of_pitch: Int) -> Text {
  note = (of_pitch + semitone / 2) / semitone
  "{note_names[note.floor_mod(12)]}{note / 12 - 1}"
}

// The caves that are sounding, as voices that swell and glide. Both the picture and the sound
// follow these.
import shading { mix, sqrt }
import ./caves { Cave, CaveId, Caves, smallest_chamber }
import ./grid { Cell }
import ./scale
import ./survey { Shape }

// If more caves than this are open, the held ones are heard, and then the largest of the rest.
pub const most_voices = 16

// A survey walks a whole cave, so the voices take turns, this many steps apart.
const steps_between_surveys = 12

// `loudness` goes from 0.0 to 1.0. `accent` jumps when the cave opens or swallows another voice,
// and then dies away. `shape` follows `surveyed` smoothly.
pub data Voice {
  id: CaveId,
  pitch: Int,
  mouth: Cell,
  shape: Shape,
  surveyed: Shape,
  loudness: F32 = 0,
  accent: F32 = 1,
}

// Two notes that have just become one.
pub data Merger { kept: Int, lost: Int, outcome: Int }

pub type Choir { pub readonly voices: List<Voice> = [], steps: Int = 0 }
  claim @voices.size <= 16

pub fn Choir.new() -> Choir { Choir {} }

// The voices of caves that were open already, so none has an accent.
pub fn Choir.resume(caves: Caves, held: [CaveId]) -> Choir {
  claim are_in_tune(result.voices, caves) and leave_none_out(result.voices, caves, held)

  var voices = recruit(caves, held, [])
  for edit voice in voices { voice.accent = 0 }
  Choir { voices }
}

// Lets a step's time pass, and says which voices have become one. The caves may have changed, so
// `regroup` has to follow. `wind` goes from 0.0 to 1.0.
pub fn Choir.advance(edit self, caves: Caves, wind: F32) -> List<Merger> {
  mergers = @mergers(caves)
  @animate(caves, wind)
  mergers
}

// Hands out the voices afresh, without any time passing.
pub fn Choir.regroup(edit self, caves: Caves, held: [CaveId]) {
  claim are_in_tune(@voices, caves) and leave_none_out(@voices, caves, held)

  @voices = recruit(caves, held, @voices)
}

// Each voice belongs to an open cave of its own, of 24 cells or more, and has that cave's pitch.
pub spec fn are_in_tune(voices: [Voice], caves: Caves) -> Bool {
  every k, voice in voices {
    caves.by_id.get(voice.id) is some(cave)
      and cave.volume >= 24
      and cave.pitch() == voice.pitch
      and every earlier in 0..k { voices[earlier].id != voice.id }
  }
}

// Whatever the size of a voice's cave, a third more would lower it by about a whole tone or more.
pub proof fn every_voice_can_deepen(
  voices: List<Voice>,
  caves: Caves,
  k: Size,
  grown: scale.Volume,
) {
  require are_in_tune(voices, caves) and k < voices.size
  require caves.volume_at(voices[k].id) * 4 <= grown * 3 and grown <= grid.cell_count
  claim voices[k].pitch - scale.pitch(grown) >= scale.semitone * 19 / 10

  scale.growth_is_heard(caves.volume_at(voices[k].id), grown)
}

// An open cave of 24 cells or more has a voice, unless 16 that go before it do.
pub spec fn leave_none_out(voices: [Voice], caves: Caves, held: [CaveId]) -> Bool {
  every id, cave in caves.by_id {
    if is_audible(cave) and not has_voice(voices, id) {
      voices.size == 16 and every voice in voices { goes_before(caves, held, voice.id, id) }
    }
  }
}

pub spec fn is_audible(cave: Cave) -> Bool { cave.mouth is not none and cave.volume >= 24 }

// A held cave goes before any other. Of two that aren't held, the larger does, or either in a tie.
spec fn goes_before(caves: Caves, held: [CaveId], first: CaveId, second: CaveId) -> Bool {
  held.has(first) or (not held.has(second) and caves.volume_at(first) >= caves.volume_at(second))
}

pub spec fn has_voice(voices: [Voice], id: CaveId) -> Bool {
  any voice in voices { voice.id == id }
}

// There are places enough for the held caves, since they all had one before.
pub proof fn held_keep_voices(
  earlier: List<Voice>,
  later: List<Voice>,
  caves: Caves,
  held: List<CaveId>,
) {
  require earlier.size <= 16 and are_in_tune(later, caves) and leave_none_out(later, caves, held)
  require every id in held {
    has_voice(earlier, id) and caves.by_id.get(id) is some(cave) and is_audible(cave)
  }

  claim every id in held { has_voice(later, id) }

  if later.all(voice => held.has(voice.id)) {
    pigeonhole(later, voice => voice.id, earlier.map(voice => voice.id))
  }
}

// A cave's id is one of its cells, so the owner of that cell says which cave has swallowed it.
fn Choir.mergers(edit self, caves: Caves) -> List<Merger> {
  var mergers = List<Merger>()
  for lost in @voices.filter(voice => not caves.by_id.has(voice.id)) {
    outcome = caves.pitch_at(lost.id) else continue
    k = @voices.find_where(voice => voice.id == caves.owners[lost.id]) else continue
    @voices[k].accent = 1
    mergers.push(Merger { kept: @voices[k].pitch, lost: lost.pitch, outcome })
  }

  mergers
}

fn Choir.animate(edit self, caves: Caves, wind: F32) {
  @steps += 1
  if @steps % steps_between_surveys == 0 and not @voices.is_empty() {
    edit voice = @voices[@steps / steps_between_surveys % @voices.size]
    voice.surveyed = Shape.of(caves, voice.mouth)
  }

  for edit voice in @voices {
    // Gusts reach each mouth at different times, so the chord breathes.
    gust = shading.noise(shading.vec2(F32(@steps) * 0.006, F32(voice.id % 101)))
    voice.loudness = mix(voice.loudness, sqrt(wind) * mix(0.5, 1, gust), 0.04)
    voice.accent = max(voice.accent - 0.005, 0)
    voice.shape.ease_toward(voice.surveyed, 0.03)
  }
}

// A voice for each cave that can be heard. One that was already sounding carries on.
fn recruit(caves: Caves, held: [CaveId], sounding: [Voice]) -> List<Voice> {
  claim result.size <= 16 and are_in_tune(result, caves) and leave_none_out(result, caves, held)

  var voices = List<Voice>()
  queue = caves.by_id.keys().sorted_by(id => (not held.has(id), -Int(caves.by_id[id].volume)))
  prove every id, _ in caves.by_id { queue.has(id) }
  prove every k, id in queue {
    caves.by_id.has(id) and every earlier in 0..k {
      queue[earlier] != id and goes_before(caves, held, queue[earlier], id)
    }
  }

  for at, id in queue {
    invariant voices.size <= most_voices and are_in_tune(voices, caves)
    invariant every voice in voices {
      any k in 0..at { queue[k] == voice.id }
    }

    invariant every k in 0..at {
      not is_audible(caves.by_id[queue[k]]) or has_voice(voices, queue[k])
    }

    cave = caves.by_id[id]
    if voices.size == most_voices { break }
    if cave.volume < smallest_chamber { continue }
    (some(pitch), some(mouth)) = (cave.pitch(), cave.mouth) else continue
    voice = sounding.first_where(voice => voice.id == id) else {
      shape = Shape.of(caves, mouth)
      Voice { id, pitch, mouth, shape, surveyed: shape }
    }

    voices.push(Voice { ..voice, pitch })
  }

  voices
}

// A mountain, its voices and its weather. The page steps this, and painter.stet draws it.
import shading
import ./acid { Strength }
import ./caves { CaveId }
import ./choir { Choir, Merger, Voice }
import ./drips { Gesture, Rate }
import ./erosion { Erosion }
import ./geology { Geology }
import ./grid { Cell }
import ./mountain
import ./picking { Pick }
import ./pressing { Event, Press }
import ./scale { Note }
import ./snapshot { Snapshot }

pub const step_seconds = 1.0 / F64(drips.steps_per_second)

// Everyone starts with this mountain, which finds its first voice in a few seconds.
pub const first_seed = 12

// A gale carries things this many cells in a second.
const gale_speed = 60

pub type Wind = Int where 0 <= it <= 100

pub data Settings { strength: Strength = 6, rate: Rate = 60, wind: Wind = 55 }

// What a person is told of: two notes have become one, or a cave has been held at its target.
pub type News = merger(Merger) | in_tune(Note)

// `wind` follows its setting smoothly, from 0.0 to 1.0, and `drift` is how far it has blown.
pub type World {
  pub readonly seed: u32,
  pub readonly rocks: Geology,
  pub readonly erosion: Erosion,
  pub readonly choir: Choir = Choir(),
  pub readonly time: F64 = 0.0,
  pub readonly wind: F32 = 0.5,
  pub readonly drift: F64 = 0.0,
}
  // Whenever the world is drawn or heard, its voices are those of its open caves.
  claim choir.are_in_tune(@choir.voices, @erosion.land.caves)
  claim choir.leave_none_out(@choir.voices, @erosion.land.caves, @erosion.land.held)
  // Whatever is held has a voice, and so a name by which to let it go.
  claim every id in @erosion.land.held { choir.has_voice(@choir.voices, id) }
  // A cave that has a voice is held as soon as it rests on its target.
  claim every voice in @choir.voices {
    if @erosion.land.targets.get(voice.id) is some(note) {
      not scale.rests_on(@erosion.land.caves.volume_at(voice.id), note)
    }
  }
  // Only a step changes the rock, the caves or the drops, so its claims cover the world's life.
  claim every method except [step] {
    @erosion.land.rock == old @erosion.land.rock
      and identical(@erosion.land.caves, old @erosion.land.caves)
      and identical(@erosion.drops, old @erosion.drops)
  }
  claim every method except [toggle_hold, set_target, step] {
    @erosion.land.held == old @erosion.land.held
      and @erosion.land.targets == old @erosion.land.targets
  }

// A new mountain has a drip over each peak, so there's something to watch from the start.
pub fn World.new(seed: u32) -> World {
  rocks = Geology(seed)
  var erosion = Erosion(rocks, seed)
  for peak in [rocks.summit, rocks.west_peak, rocks.east_peak] {
    erosion.drips.hang(drips.over_ground(erosion.land, peak.x))
  }

  World { seed, rocks, erosion }
}

// This is none if no mountain could be like that. Any other is a World like the rest, so it meets
// the claims above, and those of its mountain, caves and drips.
pub fn World.restore(saved: Snapshot) -> World? {
  claim if result is some(world) { saved.is_of(world) and world.erosion.drops.is_empty() }
  claim if result is some(world) {
    every drip in world.erosion.drips.all { world.erosion.land.is_air(drip.cell) }
  }

  if saved.held.size > choir.most_voices { return none }
  rocks = Geology(saved.seed)
  erosion = try Erosion.restore(rocks, saved)
  resumed = Choir.resume(erosion.land.caves, erosion.land.held)
  if not saved.held.all(id => resumed.voices.any(voice => voice.id == id)) { return none }
  if resumed.voices.any(voice => erosion.land.has_arrived(voice.id)) { return none }
  World { seed: saved.seed, rocks, erosion, choir: resumed, wind: F32(saved.settings.wind) / 100 }
}

pub fn World.handle_drips(edit self, gesture: Gesture) {
  @erosion.drips.follow(gesture, @erosion.land)
}

pub fn World.handle_press(edit self, event: Event, edit press: Press, edit pick: Pick) {
  press.follow(event, edit @erosion.drips, @erosion.land, edit pick)
}

// A tap can come just after its cave has lost its voice, and then does nothing.
pub fn World.toggle_hold(edit self, id: CaveId) -> ignorable List<News> {
  claim if choir.has_voice(old @choir.voices, id) {
    @erosion.land.held.has(id) != (old @erosion.land.held).has(id)
      and not @erosion.land.targets.has(id)
      and every other: CaveId { other == id or keeps_course(old self, self, other) }
  } else {
    identical(self, old self)
  }

  if not @choir.voices.any(voice => voice.id == id) { return [] }
  @erosion.toggle_hold(id)
  settle_voices(edit @erosion, edit @choir)
}

// A tap can come just after its note has gone by, and then does nothing.
pub fn World.set_target(edit self, id: CaveId, target: Note?) -> ignorable List<News> {
  spec was = old @erosion.land
  claim match target {
    none => not @erosion.land.targets.has(id) and @erosion.land.held.has(id) == was.held.has(id)
    some(note) if was.offers(id, note) =>
      @erosion.land.targets.get(id) == note or @erosion.land.is_held_at(id, note)
    some(_) => keeps_course(old self, self, id)
  }

  claim every other: CaveId { other == id or keeps_course(old self, self, other) }

  @erosion.set_target(id, target)

  // A held cave that's given its own note is held again before it can lose its voice.
  news = hold_arrivals(edit @erosion, @choir.voices)
  news + settle_voices(edit @erosion, edit @choir)
}

// Every change to the caves, the holds or the targets ends with this, which makes World's claims
// true again. It can't be a method, since a method needs them to be true already.
fn settle_voices(edit eroded: Erosion, edit singing: Choir) -> List<News> {
  // Each held cave had a voice, and could still have one.
  proved require every id in eroded.land.held {
    choir.has_voice(singing.voices, id)
      and eroded.land.caves.by_id.get(id) is some(cave)
      and choir.is_audible(cave)
  }

  spec earlier = singing.voices
  singing.regroup(eroded.land.caves, eroded.land.held)
  proof choir.held_keep_voices(earlier, singing.voices, eroded.land.caves, eroded.land.held)
  hold_arrivals(edit eroded, singing.voices)
}

// A cave is held at its target only once it's heard, so that it has a name by which to let it go.
// That's done here because the mountain knows nothing of voices.
fn hold_arrivals(edit eroded: Erosion, voices: [Voice]) -> List<News> {
  spec was = old eroded.land
  claim identical(eroded.land.caves, was.caves) and eroded.land.rock == was.rock
  claim identical(eroded.drops, old eroded.drops) and identical(eroded.drips, old eroded.drips)
  claim every id: CaveId {
    if choir.has_voice(voices, id) and was.has_arrived(id) {
      eroded.land.held.has(id) and not eroded.land.targets.has(id)
    } else {
      eroded.land.held.has(id) == was.held.has(id)
        and eroded.land.targets.get(id) == was.targets.get(id)
    }
  }

  claim if choir.leave_none_out(voices, was.caves, was.held) {
    choir.leave_none_out(voices, eroded.land.caves, eroded.land.held)
  }

  var news = List<News>()
  heard = voices.map(voice => voice.id)
  for k, next in heard {
    invariant identical(eroded.land.caves, was.caves)
    invariant every id: CaveId {
      if heard[..k].has(id) and was.has_arrived(id) {
        eroded.land.held.has(id) and not eroded.land.targets.has(id)
      } else {
        eroded.land.held.has(id) == was.held.has(id)
          and eroded.land.targets.get(id) == was.targets.get(id)
      }
    }

    prove every id: CaveId { heard[..k + 1].has(id) == (heard[..k].has(id) or id == next) }
    prove eroded.land.has_arrived(next) == (was.has_arrived(next) and not heard[..k].has(next))
    if not eroded.land.has_arrived(next) { continue }
    prove not eroded.land.held.has(next)
    news.push(:in_tune(eroded.land.targets[next]))
    eroded.toggle_hold(next)
  }

  news
}

// The cave is held, aiming or free as it was before, unless it has been held at its target.
spec fn keeps_course(earlier: World, later: World, id: CaveId) -> Bool {
  (was, now) = (earlier.erosion.land, later.erosion.land)
  (now.held.has(id) == was.held.has(id) and now.targets.get(id) == was.targets.get(id))
    or (was.targets.get(id) is some(note) and now.is_held_at(id, note))
}

pub fn World.step(edit self, settings: Settings) -> List<News> {
  // Rock disappears only where acid touches it.
  claim erosion.only_acid_took_rock(old @erosion, @erosion)
  claim erosion.no_drop_jumped(old @erosion, @erosion, settings.strength)

  // Each drop fades as it's spent, and new ones come at the chosen rate and strength.
  claim erosion.accounts_for_drops(old @erosion, @erosion, settings.rate, settings.strength)
  claim every drop in @erosion.drops {
    drop.has_faded_since(old @erosion.drops)
      or @erosion.drips.has_just_dripped(drop, settings.strength)
  }

  // A chamber's note deepens as it grows, and a held one stays as it is.
  claim caves.has_only_grown(old @erosion.land.caves, @erosion.land.caves)
  claim caves.notes_follow_growth(old @erosion.land.caves, @erosion.land.caves) by {
    caves.notes_only_deepen(old @erosion.land.caves, @erosion.land.caves)
  }

  claim every id in old @erosion.land.held {
    @erosion.land.held.has(id)
      and @erosion.land.caves.by_id.get(id) == (old @erosion.land.caves.by_id).get(id)
  }

  // A target stays with its cave until that's held there, and nothing else comes to be held.
  claim every cell: Cell {
    if (old @erosion.land).target_at(cell) is some(note) {
      @erosion.land.target_at(cell) == note or @erosion.land.is_held_at(cell, note)
    }
  }

  claim mountain.keeps_aiming_caves_apart(old @erosion.land, @erosion.land)
  claim every id: CaveId {
    if @erosion.land.targets.has(id)
        or (@erosion.land.held.has(id) and not (old @erosion.land.held).has(id)) {
      mountain.is_heir(old @erosion.land, @erosion.land, id)
    }
  }

  @time += step_seconds
  @wind = shading.mix(@wind, F32(settings.wind) / 100, 0.05)
  @drift += F64(@wind) * gale_speed * step_seconds
  @erosion.step(settings.rate, settings.strength)
  mergers = @choir.advance(@erosion.land.caves, @wind)
  mergers.map(merger => News.merger(merger)) + settle_voices(edit @erosion, edit @choir)
}

// No voice comes from a pocket that's sealed in. This goes by the rock itself, and not by the
// mouths that the caves have on record.
pub proof fn sealed_pockets_are_silent(world: World, pocket: List<Bool>, cell: Cell) {
  require world.erosion.land.seals(pocket) and pocket[cell]
  claim world.erosion.land.caves.pitch_at(cell) is none
  claim every voice in world.choir.voices { voice.id != world.erosion.land.caves.owners[cell] }

  prove caves.is_walled_off(world.erosion.land.caves, pocket)
}

// Nor does a chime come from one.
pub proof fn sealed_pockets_dont_chime(
  world: World,
  pocket: List<Bool>,
  earlier: Pick,
  pick: Pick,
) {
  require world.erosion.land.seals(pocket) and earlier.cave is some(cell) and pocket[cell]
  require pick.is_true_to(earlier, world.erosion.land.caves)
  claim pick.chime is none

  if earlier.cave is some(cell) { sealed_pockets_are_silent(world, pocket, cell) }
}

// Nobody ever hears a cave more than six cents below its target, or would if it opened.
pub proof fn no_cave_passes_its_target(world: World, cell: Cell, note: Note) {
  require world.erosion.land.target_at(cell) == note
  claim scale.pitch(world.erosion.land.caves.volume_at(cell))
    > note * scale.semitone - scale.semitone * 6 / 100

  scale.rests_are_in_tune(world.erosion.land.caves.volume_at(cell), note)
}

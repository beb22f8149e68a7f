// The page's state, and the loop that steps the world 60 times a second, draws it and saves it.
import browser
import gpu
import graphics
import page
import widgets/toasts
import ./backdrop { Backdrop }
import ./caves { CaveId }
import ./choices { Choices }
import ./choir { Voice }
import ./drips { Gesture }
import ./measuring
import ./pace { Pace }
import ./painter { Painter }
import ./picking { Pick, Way }
import ./placing { Placement }
import ./pressing { Event, Press }
import ./saving
import ./scale { Note }
import ./scene
import ./world { News, Settings, World }

// Something that a person has asked for, which is done at the next frame, or as the page is left.
// The world is too large to be a var, whose changes the page would have to track.
pub type Order =
  | press(Event)
  | drips(Gesture)
  | toggle_hold(CaveId)
  | pick_another(Way)
  | unpick
  | knock
  | hush
  | set_target(Note?)
  | new_mountain

// This leaves a second to spare, for a frame that's late.
const ms_between_saves = 4000.0

pub var settings = Settings {}
pub var voices: List<Voice> = []
pub var held: List<CaveId> = []
pub var has_gpu: Bool? = none

var placement = Placement()
pub live placed_names = @placement.names

// The cave that's being tuned, its chime, its target, and the notes that it may be given.
var pick = Pick()
pub live picked = @pick.cave
pub live chime = @pick.chime
pub live chime_serial = @pick.last_serial
pub var target: Note? = none
pub var offer: List<Note> = []

// What the picture shows, and so what the pointer is aimed at.
pub var camera = scene.grid_camera

var mountain_number = 1
var press = Press()
var orders: List<Order> = []
var painter: Painter? = none

// A person has made a change just when something that they did leaves their choices different.
fn record_if_changed<T: Equal>(before: T, after: T) {
  if after != before { saving.record_change() }
}

// This isn't an order, since a slider can't wait for the next frame to show where it is.
pub fn adjust(changed: Settings) {
  record_if_changed(@settings, changed)
  @settings = changed
}

pub fn ask(order: Order) { @orders.push(order) }

// A browser may take its GPU away, as after a long sleep, and then have none for a while.
task find_gpu {
  loop {
    @has_gpu = await gpu.start()
    if @has_gpu == true {
      await gpu.lost()
      (@has_gpu, @painter) = (none, none)
      ask(:hush)
    }

    await sleep(2s)
  }
}

// A chime is over by then, even if the browser's sound was too slow in starting to play it.
task end_chime {
  run while @chime is not none
  restart on @chime_serial

  await sleep(2s)
  @pick.hush()
}

pub fn play(canvas: HTMLCanvasElement) {
  var (world, saved_settings) = saving.load()
  @settings = saved_settings
  publish(world, canvas)
  var pace = Pace(), save_at = 0.0
  loop {
    frame = await next_frame_unless_left()
    if frame is none { @orders.extend([:hush, :press(:page_left)]) }
    for order in replace(edit @orders, []) { obey(edit world, order) }
    now = frame else {
      saving.save(world, @settings)
      pace.pause()
      continue
    }

    // Without a GPU the world stands still, but the page goes on showing what orders do to it.
    pace.begin_frame(now)
    while @has_gpu == true and pace.take_step() { announce(world.step(@settings)) }
    publish(world, canvas)
    if @has_gpu == true { draw(world, canvas) }
    if now >= save_at {
      saving.save(world, @settings)
      save_at = now + ms_between_saves
    }
  }
}

// This is none if the page is hidden, shown or left first. There may be no more frames after that.
fn next_frame_unless_left() -> F64? {
  await race(
    () => some(await Window.next_frame()),
    () => {
      await Window.wait_for(["visibilitychange", "pagehide"])
      none
    },
  )
}

fn obey(edit world: World, order: Order) {
  // Picking a cave, or knocking on it, changes nothing in the mountain.
  claim if order is :pick_another(_) | :unpick | :knock | :hush
      or (order is :press(event) and (old @press).only_picks(event)) {
    identical(world, old world) and saving.record_change never called
  }

  before = Choices.of(@mountain_number, world, @press)
  match order {
    :press(event) => world.handle_press(event, edit @press, edit @pick)
    :drips(gesture) => world.handle_drips(gesture)
    :toggle_hold(id) => announce(world.toggle_hold(id))
    :pick_another(way) => @pick.choose(picking.step(world.erosion.land.caves, @picked, way))
    :unpick => @pick.choose(none)
    :knock => @pick.knock(world.erosion.land.caves)
    :hush => @pick.hush()
    :set_target(note) => if @picked is some(id) { announce(world.set_target(id, note)) }
    :new_mountain => replace_mountain(edit world)
  }

  record_if_changed(before, Choices.of(@mountain_number, world, @press))
  if order is :new_mountain { saving.save(world, @settings) }
}

fn replace_mountain(edit world: World) {
  world = World(u32(Random.below(1_000_000)))
  world.handle_press(:mountain_left, edit @press, edit @pick)
  @mountain_number += 1
  @painter = none
  @pick.choose(none)
}

fn announce(news: [News]) {
  for item in news {
    toasts.show(match item {
      :merger(it) =>
        "{scale.name(it.kept)} and {scale.name(it.lost)} have become one {scale.name(it.outcome)}."
      :in_tune(note) => "{scale.note_name(note)} is in tune."
    })
  }
}

// Brings what the page shows up to date with the world.
fn publish(world: World, canvas: HTMLCanvasElement) {
  land = world.erosion.land
  (@voices, @held) = (world.choir.voices, land.held)
  @pick.follow(land.caves)
  @target = if @picked is some(id) { land.target_at(id) } else { none }
  @offer = scale.notes.filter(note => @picked is some(id) and land.offers(id, note))

  backdrop = Backdrop(measuring.layout_around(canvas), world.rocks)
  @camera = backdrop.camera
  @placement.update(world, @picked, backdrop)
}

fn draw(world: World, canvas: HTMLCanvasElement) {
  graphics.resize_to_display(canvas, most_pixels: 3_000_000)
  if @painter is none { @painter = Painter(world) }
  if @painter is some(painter) { painter.draw(world, @picked, @camera, canvas) }
}

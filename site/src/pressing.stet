// All that a press on the picture does, from the pointer's coming down to its lifting. A press goes
// on as it began, even if tuning starts or stops before it's over.
import shading { Vec2 }
import ./drips { Drip, Drips, most_drips }
import ./mountain { Mountain }
import ./picking { Pick }

// A browser may allow no sound until a finger lifts, so the tap that brings it chimes only then.
pub type ChimeTime = at_once | on_lifting | not_at_all

// Places and reaches are in cells. A lift is a tap if there was one pointer, and it went nowhere.
pub type Event =
  | down(at: Vec2, reach: F32)
  | down_in_tuning(at: Vec2, reach: F32, chime_time: ChimeTime)
  | drag(to: Vec2)
  | lift(is_tap: Bool, can_chime: Bool)
  | cancel
  | second_finger
  | page_left
  | mountain_left

// What the pointer has hold of. Its drip is the latest one.
type Grip = nothing | drip(is_new: Bool) | cave(owes_chime: Bool)

// `before` is how the drips hung, for as long as a second finger would put them back.
pub type Press { grip: Grip = :nothing, before: List<Drip>? = none }
  claim if @before is some(hung) { hung.size <= most_drips }

pub fn Press.new() -> Press { Press {} }

// The drips, leaving out what may yet be taken back.
pub fn Press.settled(self, drips: Drips) -> List<Drip> { @before else drips.all }

pub fn Press.follow(edit self, event: Event, edit drips: Drips, land: Mountain, edit pick: Pick) {
  spec has_drip = old @grip is :drip(_)

  // Whatever has happened since a press, taking it back gives the same drips in the same order.
  claim match event {
    :down(_, _) => @settled(drips) == old drips.all
    :second_finger if has_drip => drips.all == (old self).settled(old drips)
    :lift(_, _) | :cancel if has_drip => @settled(drips) == drips.all
    :page_left | :mountain_left => @settled(drips) == drips.all
    else => @before == old @before
  }

  claim if (old self).only_picks(event) { identical(drips, old drips) }

  match (event, copy @grip) {
    // Outside tuning, it takes up the nearest drip, or else hangs a new one.
    (:down(at, reach), _) => {
      @before = drips.all
      @grip = :drip(drips.take_up(land, at, reach))
    }
    (:drag(to), :drip(_)) => drips.drag(land, to)
    (:lift(is_tap, _), :drip(is_new)) => {
      if is_tap { drips.tap(takes_down: not is_new) }
      self = Press()
    }
    (:cancel, :drip(_)) => self = Press()
    (:second_finger, :drip(_)) => {
      drips.put_back(@settled(drips))
      self = Press()
    }

    // In tuning, it picks a cave, which stays picked whatever the fingers then do.
    (:down_in_tuning(at, reach, chime_time), _) => {
      pick.choose(picking.near(land.caves, at, reach))
      if chime_time == :at_once { pick.knock(land.caves) }
      @grip = :cave(chime_time == :on_lifting)
    }
    (:lift(_, can_chime), :cave(owes_chime)) => {
      if owes_chime and can_chime { pick.knock(land.caves) }
      @grip = :nothing
    }

    // The page is about to be saved. What the press has done has to be settled by then, or it would
    // count as a change made after that save. The pointer may still be down, and keeps its grip.
    (:page_left, _) => @before = none

    // The old drips have gone, and a tap mustn't take down one of the new mountain's.
    (:mountain_left, :drip(_)) => self = Press { grip: :drip(true) }
    (:mountain_left, _) => @before = none

    (:drag(_) | :lift(_, _) | :cancel | :second_finger, _) => {}
  }
}

// These are the events that pick a cave or make it chime.
pub spec fn Press.only_picks(self, event: Event) -> Bool {
  event is :down_in_tuning(_, _, _) or (event is :lift(_, _) and @grip is :cave(_))
}

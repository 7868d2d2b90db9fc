// What a pointer does on the mat, which is to drag a notch or to cut.
import ../rules/hull { Bearing, bearing_of, full_turn, turn_between }
import ../rules/vector { Vector }
import ./planning
import ./pointers { keyboard }
import ./workshop

// What the pointer has hold of. A notch keeps its offset from the pointer, so that it doesn't jump.
type Hold = notch(index: Int, offset: Int) | new_notch | scissors(at: Vector)

// A notch that's further than this from a press is fetched to it.
const widest_offset = full_turn / 30

// Any other change to the plan ends a gesture, and so lets go of what it held.
var latest_hold: Hold? = none
live hold: Hold? = if planning.gesture_pointer is none { none } else { @latest_hold }

pub live scissors: Vector? = if @hold is some(:scissors(at)) { at } else { none }

pub fn press(pointer: Int, point: Vector) {
  planning.begin_gesture(pointer)
  @latest_hold = match workshop.tool {
    :soap => notch_near(bearing_of(point))
    :scissors => Hold.scissors(point)
  }

  drag(pointer, point)
}

fn notch_near(pressed: Bearing) -> Hold {
  index = workshop.on_mat.nearest_notch(pressed) else return :new_notch
  gap = turn_between(pressed, workshop.on_mat.notches[index].bearing)
  :notch(index, if gap.abs() <= widest_offset { gap } else { 0 })
}

pub fn drag(pointer: Int, point: Vector) {
  if planning.gesture_pointer != pointer { return }
  held = @hold else return
  (boat, bearing) = (workshop.selected, bearing_of(point))
  match held {
    :notch(index, offset) => planning.continue_gesture(
      it => it.move_notch(boat, index, (bearing + offset).floor_mod(full_turn))
    )
    :new_notch => planning.continue_gesture(it => it.add_notch(boat, bearing))
    :scissors(from) => {
      var paper = workshop.on_mat.hull
      paper.cut(from, point, workshop.is_folded)

      // The stroke is judged as a whole, since it may give back all that it has cut.
      planning.continue_gesture(it => it.cut_hull(boat, paper))
      @latest_hold = :scissors(point)
    }
  }
}

// The stroke goes on until `keyboard` is released.
pub fn drag_by_key(from: Vector, to: Vector) {
  if planning.gesture_pointer != keyboard { press(keyboard, from) }
  drag(keyboard, to)
}

pub fn release(pointer: Int) {
  if planning.gesture_pointer == pointer { planning.finish_gesture() }
}

// The browser has taken the pointer away, so what it was doing is put back.
pub fn cancel(pointer: Int) {
  if planning.gesture_pointer == pointer { planning.cancel_gesture() }
}

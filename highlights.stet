// Keeps the tuck out of highlights, which are the specks and pale ink behind a wall of dark ink.
part of tuck

// Ink that's at least this opaque is as good as solid, and any other is pale.
const nearly_solid = solid - contrast + 1

// A speck or pale ink that's behind more nearly solid ink than this is a highlight.
const max_wall = 1

// What a color is about to step onto.
type Tone = speck | pale | nearly_solid | solid

fn Tone.of(opacity: u8, is_speck: Bool) -> Tone {
  if is_speck {
    :speck
  } else if opacity < nearly_solid {
    :pale
  } else if opacity < solid {
    :nearly_solid
  } else {
    :solid
  }
}

type Axis = across | down

// The axis of a step from a cell to its neighbor, given the difference between them.
fn Axis.of(step: Int) -> Axis {
  if step.abs() == 1 { :across } else { :down }
}

// A color is beside pale ink if its last step, along that axis, was from there to nearly solid ink.
type Place = in_pale_ink | beside_pale_ink(Axis) | elsewhere

// What a color has been through since it was last on paper.
data Trail {
  // How many pixels of nearly solid or solid ink it has been under.
  wall: u8 = 0,
  place: Place = :elsewhere,
}

// The trail after one more step, or none if that step is onto a highlight.
inline fn Trail.onto(self, tone: Tone, axis: Axis) -> Trail? {
  match tone {
    :speck | :pale => {
      wall = @wall - u8(@turns_along_crease(axis))
      if wall > max_wall { return none }
      if tone == :speck { Trail {} } else { Trail { wall, place: :in_pale_ink } }
    }
    :nearly_solid if @place == :in_pale_ink => Trail {
      wall: @wall.saturating_add(1),
      place: :beside_pale_ink(axis),
    }
    :nearly_solid | :solid => Trail { wall: @wall.saturating_add(1) }
  }
}

// A slanted crease is pale pixels that touch at their corners, so a color gets from one to the next
// by a step aside and a turn. The ink that it steps on is beside the crease, and isn't a wall.
fn Trail.turns_along_crease(self, axis: Axis) -> Bool {
  @place is :beside_pale_ink(step_aside) and step_aside != axis
}

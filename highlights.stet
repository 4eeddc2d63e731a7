// Keeps the tuck out of highlights, which are the specks and pale ink behind a wall of dark ink.
part of tuck

// Ink that's at least this opaque is as good as solid, and any other is pale.
const nearly_solid = solid - contrast + 1

// A speck or pale ink that's behind more nearly solid ink than this is a highlight.
const max_wall = 1

// What a color is about to step onto.
type Tone = speck | pale | nearly_solid | solid

fn Tone.of(opacity: u8, is_speck: Bool) -> Tone {
  if is_speck {
    :speck
  } else if opacity < nearly_solid {
    :pale
  } else if opacity < solid {
    :nearly_solid
  } else {
    :solid
  }
}

type Axis = across | down

// The axis of a step from a cell to its neighbor, given the difference between them.
fn Axis.of(step: Int) -> Axis {
  if step.abs() == 1 { :across } else { :down }
}

// What a color has been through since it was last on paper.
data Trail {
  // How many pixels of nearly solid or solid ink it has been under.
  wall: u8 = 0,
  is_in_pale_ink: Bool = false,
  // Which way it stepped here, if that was from pale ink to nearly solid ink.
  step_aside: Axis? = none,
}

// The trail after one more step, or none if that step is onto a highlight.
fn Trail.onto(self, tone: Tone, axis: Axis) -> Trail? {
  is_pale = tone is :speck | :pale
  wall = @wall - u8(is_pale and @turns_along_crease(axis))
  if is_pale and wall > max_wall { return none }

  Trail {
    wall: if tone == :speck { 0 } else { wall.saturating_add(u8(not is_pale)) },
    is_in_pale_ink: tone == :pale,
    step_aside: if tone == :nearly_solid and @is_in_pale_ink { axis } else { none },
  }
}

// A slanted crease is pale pixels that touch at their corners, so a color gets from one to the next
// by a step aside and a turn. The ink that it steps on is beside the crease, and isn't a wall.
fn Trail.turns_along_crease(self, axis: Axis) -> Bool {
  @step_aside is some(step_aside) and step_aside != axis
}

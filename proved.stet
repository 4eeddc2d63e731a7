// Rules that take more than one call to state.
import ./bucket { Click, Ink, fill }
import ./layers { Paint }

// A click that worked once works again, and changes nothing further.
pub fn repeating_a_click_changes_nothing(
  ink: Ink,
  click: Click,
  edit colors: [u32],
  row_step: u32,
  paint: Paint,
) -> Bool {
  claim result

  _ = fill(ink, click, edit colors, row_step, paint) catch _ { return true }
  once = copy colors
  again = fill(ink, click, edit colors, row_step, paint) catch _ { return false }
  colors == once and again.changed == 0
}

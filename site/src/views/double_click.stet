// A dialog's button closes it at the first half of a double click or tap, so the second half lands
// on the picture behind it. This lets the picture tell that from a press of its own.
import ../rules/point { Point }

// The two halves are less than this far apart.
const most_milliseconds = 500.0
const most_pixels = 24.0

// When and where a dialog was last pressed.
var last_press: (F64, Point)? = none

pub fn note_dialog_press(event: PointerEvent) { @last_press = (event.time_stamp, in_window(event)) }

pub fn is_second_half(event: PointerEvent) -> Bool {
  (time, at) = @last_press else return false
  event.time_stamp - time < most_milliseconds and (in_window(event) - at).length() < most_pixels
}

fn in_window(event: PointerEvent) -> Point { Point { x: event.client_x, y: event.client_y } }

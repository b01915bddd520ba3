// What the page needs to know about the device.

// The page waits this long before it moves, or the second half of a double click could land on
// anything.
pub const double_click = 400ms

// The styles change at this width too, so it must match each 760 in small-screens.css and show.css.
const narrow_width = 760

pub var is_narrow = measure_is_narrow()

fn measure_is_narrow() -> Bool { Window.size().0 <= narrow_width }

task follow_width {
  loop {
    await Window.wait_for(["resize"])
    @is_narrow = measure_is_narrow()
  }
}

pub fn prefers_stillness() -> Bool { Window.matches_media("(prefers-reduced-motion: reduce)") }

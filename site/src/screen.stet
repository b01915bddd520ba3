// What the pictures need to know about the device.

pub var is_narrow = measure_is_narrow()

fn measure_is_narrow() -> Bool { Window.size().0 <= 760 }

task follow_width {
  loop {
    await Window.wait_for(["resize"])
    @is_narrow = measure_is_narrow()
  }
}

pub fn prefers_stillness() -> Bool { Window.matches_media("(prefers-reduced-motion: reduce)") }

// What every picture needs to know about the screen.
import ./paint/batter { Batter }

pub var batter = Batter()

// A picture is painted again whenever this changes.
pub var size = Window.size()

// Whether the X-ray is on.
pub var sees_inside = true

pub fn toggle_x_ray() { @sees_inside = not @sees_inside }

task follow_size {
  loop {
    await Window.wait_for(["resize"])
    @size = Window.size()
  }
}

pub fn is_still() -> Bool { Window.matches_media("(prefers-reduced-motion: reduce)") }

// Calls `show` on each frame with a number that eases from 0 to 1.
pub fn animate(time: Duration, show: fn(F64)) {
  if not is_still() {
    start = await Window.next_frame()
    loop {
      share = (await Window.next_frame() - start) / F64(time.ms())
      if share >= 1.0 { break }
      show(share * share * (3.0 - 2.0 * share))
    }
  }

  show(1.0)
}

// What every picture needs to know about the screen.
import ./paint/batter { Batter }

pub var batter = Batter()

// A picture is painted again whenever this changes.
pub var size = Window.size()

task follow_size {
  loop {
    await Window.wait_for(["resize"])
    @size = Window.size()
  }
}

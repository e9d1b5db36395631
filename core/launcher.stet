// Follows the ball in the launcher's lane.
import ../design as designs { Design }
import ./checks { Problem, find_switch }
import ./lane { Lane }
import ./switches { Reading }

pub type Launcher {
  // The number of the lane's switch.
  pub readonly switch: Size,
  pub readonly lane: Lane,
}

pub fn Launcher.new(design: Design, settings: designs.Launcher) -> Launcher fails Problem {
  Launcher { switch: find_switch(design, settings.lane), lane: Lane.new(settings.clear_ms) }
}

// Lets a millisecond pass.
pub fn Launcher.step(edit self, reading: Reading, now_ms: Size) { _ = @lane.step(reading, now_ms) }

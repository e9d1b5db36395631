// How the parts that kick are numbered. The trough is first, the design's other devices follow in
// order, and the launcher is last. It has a number even if the design has no launcher.
import ../design { Design }

pub const trough = 0

// The devices include the trough.
pub data Parts { devices: Size }

pub fn Parts.of(design: Design) -> Parts { Parts { devices: design.devices.size + 1 } }

pub fn Parts.launcher(self) -> Size { @devices }

pub fn Parts.count(self) -> Int { @launcher() + 1 }

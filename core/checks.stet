// Finds the mistakes in a design before play starts.
import ../design { Coil, Design, Device, Launcher }
import ./parts { Parts }

// The Text is the name of the part at fault.
pub type Problem =
  | same_name(Text)
  | same_wiring(Text)
  | unknown_switch(Text)
  | unknown_coil(Text)
  | unknown_device(Text)
  | unknown_mode(Text)
  | unknown_lamp(Text)
  | belongs_to_device(Text)
  | pulse_too_long(Text)
  | needs_more_power(Text)
  | no_switches(Text)
  | settles_too_soon(Text)
  | judged_too_soon(Text)
  | trough_too_small
  | not_a_lane(Text)
  | button_without_coil(Text)
  | start_in_launcher(Text)
  | kicked_without_coil(Text)
  // This holds the rule's position.
  | nothing_to_lock(Size)

Problem is Shown {
  fn text(self) -> Text {
    match self {
      :same_name(name) => "two parts of one kind are named \"{name}\""
      :same_wiring(name) => "\"{name}\" is wired to the same place as another part"
      :unknown_switch(name) => "no switch is named \"{name}\""
      :unknown_coil(name) => "no coil is named \"{name}\""
      :unknown_device(name) => "no device is named \"{name}\""
      :unknown_mode(name) => "no mode is named \"{name}\""
      :unknown_lamp(name) => "no lamp is named \"{name}\""
      :belongs_to_device(name) => "\"{name}\" is part of a device, so only that device can use it"
      :pulse_too_long(name) => "the pulse_ms of \"{name}\" is over its max_on_ms or burst_ms"
      :needs_more_power(name) => "\"{name}\" draws more than the supply gives"
      :no_switches(name) => "\"{name}\" has no switches to count its balls with"
      :settles_too_soon(name) => "the settle_ms of \"{name}\" has to be over each debounce_ms"
      :judged_too_soon(name) =>
        "the eject_ms of \"{name}\" has to be over its settle_ms and its pulse"
      :trough_too_small => "the trough has fewer switches than there are balls"
      :not_a_lane(name) => "\"{name}\" isn't a shooter lane, so it can't be the launcher's"
      :button_without_coil(name) => "\"{name}\" has a button, but no coil for it to fire"
      :start_in_launcher(name) => "\"{name}\" is the start button, so the launcher can't use it"
      :kicked_without_coil(name) => "\"{name}\" has no coil, so it has no kick for a rule to follow"
      :nothing_to_lock(at) => "rule {at + 1} locks a ball, but isn't about one entering a lock"
    }
  }
}

pub fn check_hardware(design: Design) fails Problem {
  claim if succeeds { design.all_coils().all_distinct(coil => coil.output) }

  switches = design.all_switches()
  coils = design.all_coils()
  devices = design.all_devices()
  check_names(switches.map(switch => switch.name))
  check_names(coils.map(coil => coil.name))
  check_names(devices.map(device => device.name))
  check_wiring(switches.map(switch => (switch.name, Int(switch.row) * 64 + switch.column)))
  check_wiring(coils.map(coil => (coil.name, Int(coil.output))))
  for coil in coils { check_coil(coil, design.supply_ma) }
  for device in devices { check_device(device) }
  if design.trough.switches.size < design.balls { fail :trough_too_small }
  if design.launcher is some(launcher) { check_launcher(design, launcher) }
}

pub fn check_names(names: [Text]) fails Problem {
  var seen = Set<Text>()
  for name in names {
    if seen.has(name) { fail :same_name(name) }
    seen.add(name)
  }
}

pub fn check_wiring(places: [(Text, Int)]) fails Problem {
  claim if succeeds { places.all_distinct(each => each.1) }

  var seen = Set<Int>()
  for at, (name, place) in places {
    invariant every i in 0..at { seen.has(places[i].1) }
    invariant places[..at].all_distinct(each => each.1)

    if seen.has(place) { fail :same_wiring(name) }
    seen.add(place)
  }
}

fn check_coil(coil: Coil, supply_ma: Int) fails Problem {
  if coil.draw_ma > supply_ma { fail :needs_more_power(coil.name) }
  if coil.pulse_ms > coil.max_on_ms or (coil.duty_percent < 100 and coil.pulse_ms > coil.burst_ms) {
    fail :pulse_too_long(coil.name)
  }
}

fn check_device(device: Device) fails Problem {
  if device.switches.is_empty() { fail :no_switches(device.name) }
  if device.switches.any(switch => switch.debounce_ms >= device.settle_ms) {
    fail :settles_too_soon(device.name)
  }

  if device.eject_ms <= max(device.settle_ms, device.kicker.pulse_ms) {
    fail :judged_too_soon(device.name)
  }
}

fn check_launcher(design: Design, launcher: Launcher) fails Problem {
  // Its faults are reported in the same words as a device's.
  if design.all_devices().any(device => device.name == launcher.name) {
    fail :same_name(launcher.name)
  }

  if launcher.lane == design.start_button or launcher.button == design.start_button {
    fail :start_in_launcher(design.start_button)
  }

  lane = design.switches[find_switch(design, launcher.lane)]
  if lane.kind != :shooter_lane { fail :not_a_lane(lane.name) }
  if launcher.button is some(name) {
    _ = find_switch(design, name)
    if launcher.coil is none { fail :button_without_coil(launcher.name) }
  }
}

// Returns a switch's position in design.switches.
pub fn find_switch(design: Design, name: Str) -> Size fails Problem {
  if design.switches.find_where(switch => switch.name == name) is some(at) { return at }
  if design.all_switches().any(switch => switch.name == name) { fail :belongs_to_device(name) }
  fail :unknown_switch(name)
}

pub fn find_coil(design: Design, name: Str) -> Coil fails Problem {
  if design.coils.first_where(coil => coil.name == name) is some(coil) { return coil }
  if design.all_coils().any(coil => coil.name == name) { fail :belongs_to_device(name) }
  fail :unknown_coil(name)
}

pub fn find_device(design: Design, name: Str) -> Size fails Problem {
  design.all_devices().find_where(device => device.name == name) else fail :unknown_device(name)
}

pub fn find_kicking_part(design: Design, name: Str) -> Size fails Problem {
  if design.launcher is some(launcher) and launcher.name == name {
    if launcher.coil is none { fail :kicked_without_coil(name) }
    return Parts.of(design).launcher()
  }

  find_device(design, name)
}

pub fn find_mode(design: Design, name: Str) -> Size fails Problem {
  design.modes.find_where(mode => mode.name == name) else fail :unknown_mode(name)
}

// Returns a lamp's output.
pub fn find_lamp(design: Design, name: Str) -> u16 fails Problem {
  claim if succeeds { design.lamps.any(lamp => lamp.output == result) }

  lamp = design.lamps.first_where(lamp => lamp.name == name) else fail :unknown_lamp(name)
  lamp.output
}

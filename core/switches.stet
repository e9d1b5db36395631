// The whole switch matrix. A switch's number is its position in Design.all_switches.
import ../design { Design, Millis, SwitchKind }
import ./bits { Bit, has_bit }
import ./checks { Problem, find_switch }
import ./faults { FaultLog }
import ./matrix { Row }
import ./parts { Parts }

pub data Wire {
  row: Size,
  column: Bit,
  kind: SwitchKind,
  is_brief: Bool,

  // The device whose balls it counts, and those whose ejects it confirms.
  device: Size? = none,
  exit_of: List<Size> = [],
}

// What a shooter lane shows.
pub type Reading = open | closed | stuck

pub type Switches {
  pub readonly rows: List<Row>,
  pub readonly wires: List<Wire>,

  // The number of the switch at each row and column that has one.
  numbers: List<[Size; 64]>,

  // The numbers of each device's switches.
  counters: List<List<Size>>,

  // The numbers of the shooter lanes, and how long the slowest takes to show a ball.
  lanes: List<Size>,
  pub readonly lane_debounce_ms: Int,

  // The kind of each closed switch outside the devices, and how many there are of each kind. A lane
  // is left out while it's stuck.
  closed_kinds: List<SwitchKind?>,
  closed: [Int; SwitchKind.all.size] = [0; SwitchKind.all.size],

  // When each closed switch can first count as stuck. It's none once that has been reported.
  stuck_at_ms: List<Int?>,
  stuck_ms: Millis,
  next_to_check: Size = 0,
}
  // Every number that's kept here stands for a row, a switch or a device that exists.
  claim @numbers.size == @rows.size and @next_to_check < @wires.size
  claim @stuck_at_ms.size == @wires.size and @closed_kinds.size == @wires.size
  claim every wire in @wires { wire.fits(@rows.size, @counters.size) }
  claim every row in @numbers {
    every number in row { number < @wires.size }
  }
  claim every own in @counters {
    every number in own { number < @wires.size }
  }
  claim every number in @lanes { number < @wires.size }
  claim every kind: SwitchKind {
    @closed[Int(kind)] == @closed_kinds.count(each => each == kind)
  }

pub spec fn Wire.fits(self, rows: Int, devices: Int) -> Bool {
  @row < rows
    and (@device is not some(device) or device < devices)
    and every exited in @exit_of { exited < devices }
}

pub spec fn Switches.devices(self) -> Int { @counters.size }

// Every switch that has opened or closed is one that a device counts its balls with.
pub spec fn Switches.differ_only_in_devices(self, before: Switches) -> Bool {
  @rows.size == before.rows.size and every row in 0..@rows.size {
    before.are_in_devices(row, @rows[row].closed ^ before.rows[row].closed)
  }
}

pub spec fn Switches.are_in_devices(self, row: Int, columns: u64) -> Bool {
  0 <= row < @rows.size and every column in 0..64 {
    if has_bit(columns, column) { @is_in_device(row, column) }
  }
}

pub spec fn Switches.is_in_device(self, row: Int, column: Bit) -> Bool {
  0 <= row < @rows.size and @wires[@numbers[row][column]].device is not none
}

// The same switches are in the same places, and none has opened or closed.
pub spec fn Switches.has_same_matrix(self, before: Switches) -> Bool {
  @rows == before.rows and @numbers == before.numbers and @wires == before.wires
}

pub fn Switches.new(design: Design) -> Switches fails Problem {
  proved require not design.all_switches().is_empty()

  claim if succeeds {
    result.wires.size == design.all_switches().size and result.devices() == Parts.of(design).devices
  }

  var rows = List.filled(design.rows(), Row.new()), wires = List<Wire>()
  var numbers = List.filled(design.rows(), [Size(0); 64])
  switches = design.all_switches()
  for number, switch in switches {
    invariant wires.size == number
    invariant every row in numbers {
      every each in row { each < switches.size }
    }

    rows[switch.row].wire(switch.column, switch.debounce_ms, switch.is_inverted)
    numbers[switch.row][switch.column] = number

    is_button = is_player_button(design, switch.name)
    kind: SwitchKind = if is_button and switch.kind.shows_ball { :button } else { switch.kind }
    wires.push(Wire {
      row: switch.row,
      column: switch.column,
      kind,
      is_brief: switch.kind.is_brief,
    })
  }

  var counters = List<List<Size>>()
  for at, device in design.all_devices() {
    invariant counters.size == at

    own = device.switches.map(switch => numbers[switch.row][switch.column])
    for number in own { wires[number].device = at }
    counters.push(own)
    if device.exit is some(name) and not is_player_button(design, name) {
      wires[find_switch(design, name)].exit_of.push(at)
    }
  }

  var lanes = List<Size>()
  for number, wire in wires {
    if wire.kind == :shooter_lane and wire.device is none { lanes.push(number) }
  }

  stuck_at_ms = List<Int?>.filled(wires.size, none)
  closed_kinds = List<SwitchKind?>.filled(wires.size, none)
  Switches {
    rows,
    wires,
    numbers,
    counters,
    lanes,
    lane_debounce_ms: lanes.map(lane => Int(switches[lane].debounce_ms)).max() else 0,
    closed_kinds,
    stuck_at_ms,
    stuck_ms: design.stuck_ms,
  }
}

// Whatever their kinds, the start button and the launch button are no sign of a ball.
fn is_player_button(design: Design, name: Str) -> Bool {
  name == design.start_button
    or (design.launcher is some(launcher) and launcher.button == name and launcher.lane != name)
}

// Returns the columns that have changed. Each has to be passed to `accept`.
pub fn Switches.scan(edit self, row: Size, reading: u64) -> u64 { @rows[row].scan(reading) }

// Takes note of a switch that has changed, and returns its number.
pub fn Switches.accept(edit self, row: Size, column: Bit, now_ms: Size) -> Size {
  number = @numbers[row][column]
  kind = @wires[number].kind
  if @wires[number].device is none {
    is_closed = @is_closed(number)
    @count_as(number, if is_closed { kind } else { none })
    can_stick = is_closed and (@wires[number].is_brief or kind == :shooter_lane)
    @stuck_at_ms[number] = if can_stick { now_ms + @stuck_ms } else { none }
  }

  number
}

fn Switches.count_as(edit self, number: Size, closed_kind: SwitchKind?) {
  if @closed_kinds[number] is some(was) { @closed[Int(was)] -= 1 }
  @closed_kinds[number] = closed_kind
  if closed_kind is some(kind) { @closed[Int(kind)] += 1 }
}

pub fn Switches.is_closed(self, number: Size) -> Bool {
  has_bit(@rows[@wires[number].row].closed, @wires[number].column)
}

pub fn Switches.read_lane(self, lane: Size) -> Reading {
  if @closed_kinds[lane] is not none { :closed } else if @is_closed(lane) { :stuck } else { :open }
}

pub fn Switches.count_closed(self, kind: SwitchKind) -> Int { @closed[Int(kind)] }

pub fn Switches.any_closed(self, kind: SwitchKind) -> Bool { @count_closed(kind) > 0 }

pub fn Switches.is_ball_parked(self) -> Bool {
  SwitchKind.all.any(kind => kind.parks_ball and @any_closed(kind))
}

pub fn Switches.places_in(self, device: Size) -> Size { @counters[device].size }

pub fn Switches.balls_in(self, device: Size) -> Size {
  @counters[device].count(number => @is_closed(number))
}

// A switch is pending while it has a new reading that hasn't lasted long enough to believe.
fn Switches.is_pending(self, number: Size) -> Bool {
  has_bit(@rows[@wires[number].row].pending, @wires[number].column)
}

pub fn Switches.is_any_pending(self) -> Bool { @rows.any(row => row.pending != 0) }

pub fn Switches.is_pending_in(self, device: Size) -> Bool {
  @counters[device].any(number => @is_pending(number))
}

pub fn Switches.is_opening(self, device: Size) -> Bool {
  @counters[device].any(number => @is_closed(number) and @is_pending(number))
}

pub fn Switches.count_closed_or_closing(self, device: Size) -> Size {
  @counters[device].count(number => @is_closed(number) or @is_pending(number))
}

// Reports a switch that should only close briefly, if it's stuck. This looks at one switch in each
// call, so that a tick doesn't cost more for each that's added.
pub fn Switches.poll_next_switch(edit self, now_ms: Size, edit faults: FaultLog) {
  number = @next_to_check
  @next_to_check = if number + 1 < @wires.size { number + 1 } else { 0 }
  if @is_closed_too_long(number, now_ms) and @wires[number].is_brief {
    @report_stuck(number, edit faults)
  }
}

// The only ball in play has hit something, so it isn't what has kept a lane closed for so long.
pub fn Switches.sense_hit_by_only_ball(edit self, now_ms: Size, edit faults: FaultLog) {
  for at in 0..@lanes.size { @report_lane_if_stuck(@lanes[at], now_ms, edit faults) }
}

// Takes a lane that no ball seems to be in. But a plunged ball can hit something before its lane
// has been debounced, or passed to `accept`.
pub fn Switches.report_lane_if_stuck(edit self, lane: Size, now_ms: Size, edit faults: FaultLog) {
  if @is_closed_too_long(lane, now_ms) and @is_closed(lane) and not @is_pending(lane) {
    @report_stuck(lane, edit faults)
    @count_as(lane, none)
  }
}

fn Switches.is_closed_too_long(self, number: Size, now_ms: Size) -> Bool {
  @stuck_at_ms[number] is some(stuck_at_ms) and now_ms >= stuck_at_ms
}

fn Switches.report_stuck(edit self, number: Size, edit faults: FaultLog) {
  @stuck_at_ms[number] = none
  faults.add(:stuck_switch(number))
}

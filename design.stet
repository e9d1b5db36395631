// What a builder writes to describe a machine. Parts refer to each other by name.
pub module

import ./core/balls
import ./core/bits
import ./core/drivers
import ./core/faults
import ./core/kick
import ./core/matrix

pub type Bit = bits.Bit
pub type Millis = drivers.Millis
pub type Milliamps = drivers.Milliamps
pub type Tries = kick.Tries
pub type Percent = drivers.Percent
pub type DebounceMs = matrix.DebounceMs
pub type Capacity = faults.Capacity
pub type BallCount = balls.BallCount
pub type Row = u16
pub type Count = Int where 1 <= it < 1 << 32

pub data Design {
  balls: BallCount,
  supply_ma: Milliamps,
  trough: Device,

  // Locks, saucers and scoops. Like the trough, each ejects onto the playfield.
  devices: List<Device> = [],
  launcher: Launcher? = none,
  switches: List<Switch> = [],
  coils: List<Coil> = [],
  lamps: List<Lamp> = [],
  modes: List<Mode> = [],
  rules: List<Rule> = [],

  // This switch starts a game, and adds a player until everyone has had their first ball.
  // Whatever its kind, it's never taken for a sign of a ball.
  start_button: Text = "start",
  max_players: Count = 4,
  balls_per_game: Count = 3,

  // A ball that reaches the trough this early in a turn is served again. Time in the shooter lane
  // isn't counted, unless that lane has been reported stuck, or is the launcher's and a second ball
  // is in play.
  ball_save_ms: Size = 8000,
  save_lamp: Text? = none,

  // A blinking lamp is on for this long, and then off for as long.
  blink_ms: Millis = 250,

  // Each time that the balls in play have hit nothing for this long, coils are fired to free them.
  // When that has been tried search_rounds times, they're reported missing instead.
  search_after_ms: Millis = 10_000,
  search_rounds: Size = 2,

  // A switch that should only close briefly, or a device that won't settle, is reported after this
  // long. So is a closed shooter lane, but not until the only ball in play hits something or, if
  // it's the launcher's, no ball is in play. So is the launcher's lane if it stays busy with no
  // ball in play.
  stuck_ms: Millis = 10_000,

  // How many faults can wait to be collected.
  max_reports: Capacity = 256,
}

// While a ball waits in the shooter lane or on a raised flipper, nobody needs to search for it. A
// hit shows that a ball is out on the playfield, and so not in a lane.
pub table SwitchKind | shows_ball: Bool | parks_ball: Bool | is_brief: Bool | is_hit: Bool {
  contact            | true             | false            | true           | true
  drop_target        | true             | false            | false          | true
  shooter_lane       | true             | true             | false          | false
  flipper_button     | false            | true             | false          | false
  button             | false            | false            | true           | false
}

pub data Switch {
  name: Text,
  row: Row,
  column: Bit,

  // This is ignored for a device's own switches.
  kind: SwitchKind = :contact,

  // How long a reading has to last before it's believed.
  debounce_ms: DebounceMs = 4,

  // An optical switch reads 1 until a ball breaks its beam.
  is_inverted: Bool = false,
}

pub data Coil {
  name: Text,

  // Its bit in the mask that the controller returns.
  output: Bit,
  draw_ma: Milliamps,
  pulse_ms: Millis = 20,

  // It's never on for longer than this at once, and then stays off for at least rest_ms.
  max_on_ms: Millis = 50,
  rest_ms: Millis = 30,

  // In any stretch of time, it's on for at most burst_ms plus duty_percent of that stretch.
  duty_percent: Percent = 15,
  burst_ms: Millis = 300,

  // Whether it's fired to free a stuck ball. A device's kicker is only fired if the device seems
  // empty, which frees a ball from a dead switch. But one that drops in just then won't score.
  is_searched: Bool = false,
}

// A device's switches and kicker belong to it, and rules can't use them. Otherwise a rule could
// score each time a ball fell back, or kick out a ball behind the ledger's back.
pub data Device {
  name: Text,

  // There's one for each ball that it can hold.
  switches: List<Switch>,
  kicker: Coil,

  // One of the design's switches that confirms an eject at once, such as the shooter lane. It has
  // to be past the last point that a ball can fall back from. It's ignored while any other ball is
  // loose or missing, since that one could have closed it.
  exit: Text? = none,

  // The balls are counted once the switches have been still for this long.
  settle_ms: Millis = 150,

  // A kick has worked if its ball hasn't touched the switches again in this time.
  eject_ms: Millis = 1000,

  // After this many failed kicks in a row it's jammed, and pauses before each further try.
  max_tries: Tries = 3,
  jam_pause_ms: Millis = 10_000,
}

// Has the trough serve one ball at a time into a shooter lane, and launches it from there.
pub data Launcher {
  name: Text,

  // One of the design's switches, whose kind is shooter_lane. The trough serves into it.
  lane: Text,

  // Rules can't use it. Without one, every ball has to be plunged by hand.
  coil: Coil? = none,

  // One of the design's switches, which launches the ball that's in the lane. Whatever its kind,
  // it's never taken for a sign of a ball.
  button: Text? = none,

  // A ball isn't launched until it has closed the lane for this long.
  launch_after_ms: Millis = 500,

  // The lane is busy from when it closes until it has been open for this long. A launch has failed
  // if its ball stays for this long, or is back while the lane is busy.
  clear_ms: Millis = 1500,

  // After this many failed launches in a row it's jammed, and pauses before each further try.
  max_tries: Tries = 3,
  jam_pause_ms: Millis = 10_000,
}

// Every device, in the order that faults number them.
pub fn Design.all_devices(self) -> List<Device> {
  var all: List<Device> = [@trough]
  all.extend(@devices)
  all
}

// These two include the parts of the devices and the launcher.
pub fn Design.all_switches(self) -> List<Switch> {
  @switches + @all_devices().flat_map(device => device.switches)
}

pub fn Design.all_coils(self) -> List<Coil> {
  claim result
    == @coils
      + [@trough.kicker]
      + @devices.map(device => device.kicker)
      + if @launcher?.coil is some(coil) { [coil] } else { [] }

  var all = @coils + @all_devices().map(device => device.kicker)
  if @launcher?.coil is some(coil) { all.push(coil) }
  all
}

// How many rows of the matrix have to be read for each tick.
pub fn Design.rows(self) -> Size {
  @all_switches().map(switch => Int(switch.row) + 1).max() else 0
}

// Output n is bit n % 64 of word n / 64 in the controller's lamps.
pub data Lamp { name: Text, output: u16 }

// A mode is on or off for each player. Rules start it, stop it and depend on it.
pub data Mode {
  name: Text,
  lasts: Lifetime = :turn,

  // Points are multiplied by the highest multiplier of the modes that are on.
  multiplier: Count = 1,

  // The lamps that show that it's on. If one mode lights a lamp and another blinks it, it's steady.
  lights: List<Text> = [],
  blinks: List<Text> = [],
}

// A timed mode also ends with the turn.
pub type Lifetime = game | turn | ms(Millis)

// Rules only run during a game. Those for one trigger run in order, and each sees what the earlier
// ones did.
pub data Rule {
  on: Trigger,

  // All of these modes have to be on, and none of those in `unless`.
  during: List<Text> = [],
  unless: List<Text> = [],

  // It acts on every nth time that it applies to the player.
  nth: Count = 1,
  then: List<Action>,
}

pub type Trigger =
  | closed(Text)
  | opened(Text)
  // A ball has come into this device. A ball that falls back after a kick doesn't count.
  | entered(Text)
  // A ball has got away from this device, however many kicks it took. This only comes in the turn
  // in which the ball became due to leave.
  | ejected(Text)
  // The coil of this device, or of the launcher, has just begun a pulse, whatever it was for. On a
  // retry, or for a ball that was due to leave before this turn, the rules only warn: they work
  // coils, and modes that multiply nothing and that no rule depends on. Such a kick doesn't count
  // towards `nth`, and a rule whose `nth` is over 1 doesn't run on it.
  | kicked(Text)
  // A ball has been locked in this device's last free place.
  | filled(Text)
  | timed_out(Text)
  // This comes just before each player's first turn.
  | game_started
  | turn_started
  | ball_saved
  | multiball_ended

pub type Action =
  | score(Size)
  // Starting a timed mode that's already on restarts its timer.
  | start(Text)
  | stop(Text)
  | pulse(Text)
  | pulse_for(Text, Millis)
  // The coil stays on until it's released, the turn ends or it reaches its limit.
  | hold(Text)
  | release(Text)
  // Keeps the ball that has just entered a device, and serves another.
  | lock
  // Brings the balls in play up to this many, from the locks first.
  | multiball(Count)
  // Turns the ball save on for at least this many milliseconds.
  | save(Millis)

// A simple table to try a design on. It has no geometry: each ball rolls for a while, and then hits
// something that's picked by chance or by the caller. The same seed always plays the same way.
pub module

import random { Rng }
import ./core/bits { mask_of }
import ./core/checks { check_hardware, find_device, find_switch }
import ./core/contacts { Contacts }
import ./core/parts { trough }
import ./design { Count, Design, Millis }
import ./pinball { Controller, Problem }

// A ball that's sent to the trough has drained. One that's sent to a launcher's lane rests there.
pub type Target = switch(Text) | device(Text)
pub data Shot { target: Target, weight: Count = 1 }
pub type Chance = Int where 0 <= it <= 100

pub data Physics {
  seed: Int = 1,

  // With no shots, a ball stays on the playfield until it's sent somewhere.
  shots: List<Shot> = [],

  // A ball takes from one to three times this long between shots. If it's back in a device within
  // that device's eject_ms, the controller takes it to have fallen back.
  roll_ms: Millis = 1000,

  // How long a ball holds a switch closed, and how long a contact bounces when it opens or closes.
  contact_ms: Millis = 25,
  bounce_ms: Size = 6,

  // The ball of a weak kick or a weak launch falls back within fall_back_ms.
  weak_kick_percent: Chance = 0,
  fall_back_ms: Millis = 500,

  // The chance that a ball sticks after a hit, and that a pulse of a search coil frees it.
  stick_percent: Chance = 0,
  free_percent: Chance = 50,

  // A simulated player plunges any ball that has rested in the launcher's lane for this long.
  plunge_after_ms: Size? = none,
}

// A kicked ball passes its device's exit switch, or reaches the launcher's lane, this long after
// the kick.
const exit_ms = 80

type Goal = switch(Size) | device(Size)

// The number is that of a pocket.
type Place = inside(Size) | falling_back(Size) | leaving(Size) | rolling | stuck
data Ball { place: Place, moves_at_ms: Int = 0 }

// A device, or the launcher's lane. A device's pocket has the same number as the device. Its kicker
// is a mask, which is 0 if it has none.
data Pocket {
  first_contact: Size,
  places: Size,
  kicker: u64,
  exit: Size? = none,
  weak_kicks: Size = 0,
  entries: Int = 0,
  ejects: Int = 0,
}

pub type Table {
  design: Design,
  physics: Physics,
  rng: Rng,
  contacts: Contacts,
  balls: List<Ball>,
  pockets: List<Pocket>,

  // The pocket that's the launcher's lane, which follows those of the devices.
  lane: Size?,
  goals: List<Goal>,
  switch_hits: List<Int>,
  search_coils: u64,
  coils: u64 = 0,
  now_ms: Int = 0,
}

// Every ball starts in the trough.
pub fn Table.new(design: Design, physics: Physics = Physics {}) -> Table fails Problem {
  check_hardware(design)
  var pockets = List<Pocket>(), first_contact = design.switches.size, search_coils: u64 = 0
  for device in design.all_devices() {
    exit: Size? = if device.exit is some(name) { find_switch(design, name) } else { none }
    places = device.switches.size
    pockets.push(Pocket { first_contact, places, kicker: mask_of(device.kicker.output), exit })
    first_contact += places
  }

  var lane: Size? = none
  if design.launcher is some(launcher) {
    lane = pockets.size
    kicker = launcher.coil.map(coil => mask_of(coil.output)) else 0
    pockets.push(Pocket { first_contact: find_switch(design, launcher.lane), places: 1, kicker })
  }

  for coil in design.coils {
    if coil.is_searched { search_coils |= mask_of(coil.output) }
  }

  var made = Table {
    design,
    physics,
    rng: random.new(physics.seed),
    contacts: Contacts.new(design, physics.bounce_ms),
    balls: List.filled(design.balls, Ball { place: :inside(trough) }),
    pockets,
    lane,
    goals: physics.shots.map(shot => goal_of(design, shot.target)),
    switch_hits: List.filled(design.switches.size, 0),
    search_coils,
  }

  made.show_balls(trough)
  made
}

// Joins a controller to the table for a time.
pub fn Table.run(edit self, edit controller: Controller, ms: Size) {
  claim never allocates

  for _ in 0..ms { @step(controller.tick(@rows())) }
}

// What the switch matrix reads now.
pub fn Table.rows(self) -> [u64] { @contacts.rows }

// Lets a millisecond pass with these coils on.
pub fn Table.step(edit self, coils: u64) {
  fired = coils & ~@coils
  @coils = coils
  @now_ms += 1
  for pocket in 0..@pockets.size {
    if fired & @pockets[pocket].kicker != 0 { @kick(pocket) }
  }

  for ball in 0..@balls.size { @move(ball, fired & @search_coils != 0) }
  @contacts.step(edit @rng)
}

// Holds a switch closed, as a player does a button.
pub fn Table.press(edit self, switch: Str, ms: Millis = 50) fails Problem {
  @contacts.close_for(find_switch(@design, switch), ms)
}

// Sends a rolling ball to a target at once. Returns false if no ball is rolling, or if the target
// is full or has only just been hit.
pub fn Table.send(edit self, target: Target) -> Bool fails Problem {
  goal = goal_of(@design, target)
  @balls.find_where(ball => ball.place == :rolling) is some(ball) and @reach(ball, goal)
}

// Plunges a ball out of the launcher's lane by hand, which is never too weak. Returns false if none
// is resting there.
pub fn Table.plunge(edit self) -> Bool {
  lane = @lane else return false
  ball = @balls.find_where(ball => ball.place == :inside(lane)) else return false
  @plunge_from(lane, ball)
  true
}

// Makes a device's next few kicks too weak, or the launcher's next few launches.
pub fn Table.weaken(edit self, name: Str, kicks: Size) fails Problem {
  @pockets[@find_pocket(name)].weak_kicks = kicks
}

// How many times a ball has really reached a target, to compare with what was scored.
pub fn Table.hits(self, target: Target) -> Int fails Problem {
  match goal_of(@design, target) {
    :switch(number) => @switch_hits[number]
    :device(device) => @pockets[device].entries
  }
}

// How many of a device's kicks, or of the launcher's, were strong enough to get a ball away.
pub fn Table.ejects(self, name: Str) -> Int fails Problem { @pockets[@find_pocket(name)].ejects }

// How many balls are really in a device, which is numbered as for Controller.balls_in.
pub fn Table.balls_in(self, device: Size) -> Size { @count_inside(device) }

// How many balls are really resting in the launcher's lane.
pub fn Table.balls_in_lane(self) -> Size {
  if @lane is some(lane) { @count_inside(lane) } else { 0 }
}

fn Table.count_inside(self, pocket: Size) -> Size {
  @balls.count(ball => ball.place == :inside(pocket))
}

fn Table.find_pocket(self, name: Str) -> Size fails Problem {
  if @lane is some(lane) and @design.launcher is some(launcher) and launcher.name == name {
    return lane
  }

  find_device(@design, name)
}

fn goal_of(design: Design, target: Target) -> Goal fails Problem {
  match target {
    :switch(name) => :switch(find_switch(design, name))
    :device(name) => :device(find_device(design, name))
  }
}

fn Table.kick(edit self, pocket: Size) {
  ball = @balls.find_where(ball => ball.place == :inside(pocket)) else return
  is_weak = @pockets[pocket].weak_kicks > 0 or @happens(@physics.weak_kick_percent)
  if @pockets[pocket].weak_kicks > 0 { @pockets[pocket].weak_kicks -= 1 }
  if is_weak {
    @put(ball, :falling_back(pocket), 1 + @rng.below(@physics.fall_back_ms))
  } else {
    @pockets[pocket].ejects += 1
    @put(ball, :leaving(pocket), exit_ms)
  }

  @show_balls(pocket)
}

fn Table.move(edit self, ball: Size, is_shaken: Bool) {
  if @now_ms < @balls[ball].moves_at_ms { return }
  match @balls[ball].place {
    :inside(pocket) => if @lane == pocket and @physics.plunge_after_ms is not none {
      @plunge_from(pocket, ball)
    }
    :stuck => if is_shaken and @happens(@physics.free_percent) { @roll(ball) }
    :rolling => if not @goals.is_empty() and not @reach(ball, @pick_goal()) { @roll(ball) }
    :falling_back(pocket) => @rest(ball, pocket)
    :leaving(pocket) => if pocket == trough and @lane is some(lane) {
      @serve(ball, lane)
    } else if @pockets[pocket].exit is some(number) {
      _ = @reach(ball, :switch(number))
    } else {
      @roll(ball)
    }
  }
}

// Nothing stops a served ball from piling onto one that's already in the lane.
fn Table.serve(edit self, ball: Size, lane: Size) {
  lane_switch = @pockets[lane].first_contact
  if @pockets[trough].exit is some(number) and number != lane_switch { @hit(number) }
  @switch_hits[lane_switch] += 1
  @rest(ball, lane)
}

fn Table.plunge_from(edit self, lane: Size, ball: Size) {
  @roll(ball)
  @show_balls(lane)
}

fn Table.pick_goal(edit self) -> Goal {
  var pick = @rng.below(@physics.shots.sum(shot => Int(shot.weight)))
  for at, shot in @physics.shots {
    if pick < shot.weight { return @goals[at] }
    pick -= shot.weight
  }

  panic("the pick is less than the total weight")
}

// Returns false if another ball is in the way.
fn Table.reach(edit self, ball: Size, goal: Goal) -> Bool {
  match goal {
    :switch(number) => {
      if not @contacts.has_been_open_for(number, @physics.contact_ms) { return false }
      if @lane is some(lane) and @pockets[lane].first_contact == number {
        if @is_full(lane) { return false }
        @switch_hits[number] += 1
        @rest(ball, lane)
      } else {
        @hit(number)
        if @happens(@physics.stick_percent) { @put(ball, :stuck, 0) } else { @roll(ball) }
      }
    }
    :device(device) => {
      if @is_full(device) { return false }
      @pockets[device].entries += 1
      @rest(ball, device)
    }
  }

  true
}

fn Table.is_full(self, pocket: Size) -> Bool {
  returning = @balls.count(ball => ball.place == :falling_back(pocket))
  @count_inside(pocket) + returning >= @pockets[pocket].places
}

fn Table.hit(edit self, number: Size) {
  @contacts.close_for(number, @physics.contact_ms)
  @switch_hits[number] += 1
}

// Only a ball in the lane moves when its wait is over.
fn Table.rest(edit self, ball: Size, pocket: Size) {
  @put(ball, :inside(pocket), @physics.plunge_after_ms else 0)
  @show_balls(pocket)
}

fn Table.roll(edit self, ball: Size) {
  @put(ball, :rolling, @physics.roll_ms + @rng.below(2 * @physics.roll_ms))
}

fn Table.put(edit self, ball: Size, place: Place, ms: Int) {
  @balls[ball] = Ball { place, moves_at_ms: @now_ms + ms }
}

// A ball that comes or goes shakes all of the pocket's contacts.
fn Table.show_balls(edit self, pocket: Size) {
  count = @count_inside(pocket)
  first = @pockets[pocket].first_contact
  for place in 0..@pockets[pocket].places { @contacts.set(first + place, place < count) }
}

fn Table.happens(edit self, percent: Chance) -> Bool { @rng.below(100) < percent }

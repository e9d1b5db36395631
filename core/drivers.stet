// The last word on which coils are on. Whatever it's asked for, it switches on only what each coil
// and the power supply can bear. The fields are private, so no other code can get around that.
import ./bits { Bit, has_bit, pop_bit, set_bit }

pub type Millis = Int where 1 <= it < 1 << 32
pub type Milliamps = Int where 0 <= it < 1 << 32
pub type Percent = Int where 1 <= it <= 100

// A coil gains 100 - duty_percent units of heat in each millisecond that it's on, and loses
// duty_percent in each that it's off. So it breaks even at exactly its duty.
pub data Limits {
  draw_ma: Milliamps,
  max_on_ms: Millis,
  rest_ms: Millis,
  duty_percent: Percent,
  burst_ms: Millis,
}

pub fn Limits.heat_of(self, ms: Millis) -> Int { ms * (100 - @duty_percent) }

pub fn Limits.max_heat(self) -> Int { @heat_of(@burst_ms) }

pub type Winding {
  pub readonly limits: Limits,

  // How long it has been on without a break, which is 0 if it's off.
  pub readonly on_ms: Size = 0,
  pub readonly rest_left_ms: Size = 0,
  pub readonly heat: Size = 0,
}
  claim @on_ms <= @limits.max_on_ms
  claim @heat <= @limits.burst_ms * (100 - @limits.duty_percent)

fn Winding.is_idle(self) -> Bool { @on_ms == 0 and @rest_left_ms == 0 and @heat == 0 }

pub fn Winding.draw_ma(self) -> Milliamps {
  if @on_ms > 0 { @limits.draw_ma } else { 0 }
}

// Whether it's too hot to be on for this long. A cold coil may start any pulse, to be cut off
// later.
pub fn Winding.is_too_hot_for(self, ms: Millis) -> Bool {
  @heat > 0 and @heat + @limits.heat_of(ms) > @limits.max_heat()
}

// What a millisecond does to a coil.
pub spec fn has_aged(before: Winding, after: Winding, is_on: Bool) -> Bool {
  duty = before.limits.duty_percent
  after.limits == before.limits
    and if is_on {
      before.rest_left_ms == 0
        and after.on_ms == before.on_ms + 1
        and after.heat == before.heat + 100 - duty
        and after.rest_left_ms == 0
    } else {
      rest_ms = if before.on_ms > 0 { before.limits.rest_ms } else { before.rest_left_ms }
      after.on_ms == 0
        and after.heat == max(0, before.heat - duty)
        and after.rest_left_ms == max(0, rest_ms - 1)
    }
}

// Lets a millisecond pass, and returns whether the coil is on for it.
fn Winding.step(edit self, is_wanted: Bool) -> Bool {
  claim has_aged(old self, self, result)
  claim if result { is_wanted }

  heat = @heat + @limits.heat_of(1)
  if is_wanted
      and @rest_left_ms == 0
      and @on_ms < @limits.max_on_ms
      and heat <= @limits.max_heat() {
    @on_ms += 1
    @heat = heat
    return true
  }

  if @on_ms > 0 { @rest_left_ms = @limits.rest_ms }
  if @rest_left_ms > 0 { @rest_left_ms -= 1 }
  @on_ms = 0
  @heat = max(0, @heat - @limits.duty_percent)
  false
}

pub type Drivers {
  pub readonly windings: [Winding; 64],
  pub readonly supply_ma: Milliamps,
  pub readonly load_ma: Milliamps = 0,

  // The coils that are on, resting or warm. Time does nothing to the others, so they're skipped.
  busy: u64 = 0,
}
  claim @load_ma == @windings.sum(winding => winding.draw_ma())
  claim @load_ma <= @supply_ma
  claim every coil in 0..64 { has_bit(@busy, coil) or @windings[coil].is_idle() }

pub fn Drivers.new(limits: [Limits; 64], supply_ma: Milliamps) -> Drivers {
  claim result.supply_ma == supply_ma
  claim every coil in 0..64 { result.windings[coil].limits == limits[coil] }

  var windings = [Winding { limits: limits[0] }; 64]
  for coil in 0..64 { windings[coil] = Winding { limits: limits[coil] } }
  Drivers { windings, supply_ma }
}

// Lets a millisecond pass, and returns the wanted coils that may be on for it.
pub fn Drivers.step(edit self, wanted: u64) -> u64 {
  claim @supply_ma == old @supply_ma
  claim every coil in 0..64 {
    has_aged(old @windings[coil], @windings[coil], has_bit(result, coil))
  }

  claim every coil in 0..64 {
    if has_bit(result, coil) { has_bit(wanted, coil) }
  }

  var left = @busy | wanted, on: u64 = 0, busy: u64 = 0
  while pop_bit(edit left) is some(coil) {
    // The load is right after each coil, so the next one is judged by what's really being drawn.
    invariant @load_ma == @windings.sum(each => each.draw_ma())
    invariant every i in 0..64 {
      if has_bit(left, i) {
        @windings[i] == old @windings[i] and not has_bit(on, i)
      } else {
        has_aged(old @windings[i], @windings[i], has_bit(on, i))
      }
    }

    invariant every i in 0..64 {
      has_bit(left, i) or has_bit(busy, i) or @windings[i].is_idle()
    }

    edit winding = @windings[coil]
    others_ma = @load_ma - winding.draw_ma()
    has_power = others_ma + winding.limits.draw_ma <= @supply_ma
    if winding.step(has_bit(wanted, coil) and has_power) { set_bit(edit on, coil) }
    if not winding.is_idle() { set_bit(edit busy, coil) }
    @load_ma = others_ma + winding.draw_ma()
  }

  @busy = busy
  on
}

// One player's score, modes and progress through the rules.
import ../design { Count, Mode }
import ./rulebook { Entry, Rulebook }

type State = off | on | until(Int)

pub type Player {
  pub readonly score: Int = 0,
  states: List<State>,

  // How many times each rule has applied since it last acted.
  counts: List<Int>,

  // The highest multiplier of the modes that are on.
  multiplier: Count = 1,

  // No mode times out before this. It's too early if that mode has been stopped or restarted.
  next_timeout_ms: Int? = none,
}
  claim every count in @counts { 0 <= count < 1 << 32 }

pub spec fn Player.fits(self, modes: Int, rules: Int) -> Bool {
  @states.size == modes and @counts.size == rules
}

pub spec fn Player.has_same_earnings(
  self,
  before: Player,
  rulebook: Rulebook,
  modes: [Mode],
) -> Bool {
  @score == before.score
    and @multiplier == before.multiplier
    and @counts == before.counts
    and @states.size == before.states.size == modes.size == rulebook.modes
    and every at, mode in modes {
      if mode.multiplier > 1 or rulebook.is_named[at] { @states[at] == before.states[at] }
    }
}

pub fn Player.new(modes: Size, rules: Size) -> Player {
  Player { states: List.filled(modes, State.off), counts: List.filled(rules, 0) }
}

pub fn Player.reset(edit self, modes: [Mode]) {
  @score = 0
  @counts.fill(0)
  @states.fill(:off)
  @refresh(modes)
}

pub fn Player.is_on(self, mode: Size) -> Bool { @states[mode] != :off }

pub fn Player.has_modes_for(self, entry: Entry) -> Bool {
  entry.during.all(mode => @is_on(mode)) and not entry.unless.any(mode => @is_on(mode))
}

// Counts a rule if its modes allow it, and returns whether it's to act this time.
pub fn Player.triggers(edit self, entry: Entry) -> Bool {
  if not @has_modes_for(entry) { return false }
  edit count = @counts[entry.number]
  count += 1
  if count < entry.nth { return false }
  count = 0
  true
}

// A score stops at the largest Int. Rules can ask for more, and a panic would leave coils on.
pub fn Player.award(edit self, points: Size) {
  @score = @score.saturating_add(Int(points).saturating_mul(@multiplier))
}

pub fn Player.start(edit self, mode: Size, modes: [Mode], now_ms: Size) {
  @states[mode] = if modes[mode].lasts is :ms(ms) { :until(now_ms + ms) } else { :on }
  @include(mode, modes)
}

pub fn Player.stop(edit self, mode: Size, modes: [Mode]) {
  was_on = replace(edit @states[mode], :off) != :off
  if was_on and @multiplier > 1 and modes[mode].multiplier == @multiplier { @refresh(modes) }
}

pub fn Player.end_turn(edit self, modes: [Mode]) {
  for at, mode in modes {
    if mode.lasts != :game { @states[at] = :off }
  }

  @refresh(modes)
}

pub fn Player.has_timeouts(self, now_ms: Int) -> Bool {
  @next_timeout_ms is some(ms) and now_ms >= ms
}

pub fn Player.has_timed_out(self, mode: Size, now_ms: Int) -> Bool {
  @states[mode] is :until(ms) and now_ms >= ms
}

// Works out the multiplier and the next timeout afresh.
pub fn Player.refresh(edit self, modes: [Mode]) {
  @multiplier = 1
  @next_timeout_ms = none
  for mode in 0..modes.size { @include(mode, modes) }
}

fn Player.include(edit self, mode: Size, modes: [Mode]) {
  if @is_on(mode) { @multiplier = max(@multiplier, modes[mode].multiplier) }
  if @states[mode] is :until(ms) { @next_timeout_ms = min(ms, @next_timeout_ms else ms) }
}

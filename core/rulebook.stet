// A design's rules, with each name replaced by a number, filed under the cue that runs them.
import ../design { Action, Count, Design, Millis, Mode, Rule, Trigger }
import ./bits { Bit }
import ./checks {
  Problem, check_names, find_coil, find_device, find_kicking_part, find_mode, find_switch,
}
import ./parts { Parts, trough }

// Each of the first seven is about a switch, a device, the launcher or a mode, whose number is its
// subject.
pub type Cue =
  | closed
  | opened
  | entered
  | ejected
  | kicked
  | filled
  | timed_out
  | game_started
  | turn_started
  | ball_saved
  | multiball_ended

pub type Step =
  | score(Size)
  | start(Size)
  | stop(Size)
  | pulse(Bit, Millis)
  | hold(Bit)
  | release(Bit)
  | lock
  | multiball(Count)
  | save(Millis)

pub data Entry {
  number: Size,
  during: List<Size>,
  unless: List<Size>,
  nth: Count,
  steps: List<Step>,
}

// The modes and the rule that it names exist.
pub spec fn Entry.fits(self, modes: Int, rules: Int) -> Bool {
  @number < rules
    and @during.all(mode => mode < modes)
    and @unless.all(mode => mode < modes)
    and @steps.all(step => step.fits(modes))
}

pub spec fn Step.fits(self, modes: Int) -> Bool {
  if self is :start(mode) | :stop(mode) { mode < modes }
}

pub type Rulebook {
  pub readonly modes: Size,
  pub readonly rules: Size,
  pub readonly subjects: Size,
  entries: List<List<Entry>>,

  // For each mode, whether a rule has it in its trigger, `during` or `unless`.
  pub readonly is_named: List<Bool>,

  // Without a `kicked` rule, a tick needn't look for kicks.
  pub readonly follows_kicks: Bool,
}
  claim @entries.size == @subjects * Cue.all.size and @subjects >= max(@modes, 1)
  claim @is_named.size == @modes
  claim every filed in @entries {
    every entry in filed { entry.fits(@modes, @rules) }
  }

pub fn Rulebook.new(design: Design) -> Rulebook fails Problem {
  claim if succeeds {
    result.modes == design.modes.size
      and result.rules == design.rules.size
      and result.follows_kicks == design.rules.any(rule => rule.on is :kicked(_))
      and result.subjects >= max(design.all_switches().size, Parts.of(design).count())
  }

  check_names(design.modes.map(mode => mode.name))
  subjects = max(max(design.all_switches().size, design.modes.size), Parts.of(design).count())
  var entries = List.filled(subjects * Cue.all.size, List<Entry>())
  for number, rule in design.rules {
    (cue, subject) = cue_of(design, rule.on)
    if rule.then.has(:lock) and (cue != :entered or subject == trough) {
      fail :nothing_to_lock(number)
    }

    entries[place_of(cue, subject)].push(entry_of(design, rule, number))
  }

  named = modes_named_by(design.rules)
  Rulebook {
    modes: design.modes.size,
    rules: design.rules.size,
    subjects,
    entries,
    is_named: design.modes.map(mode => named.has(mode.name)),
    follows_kicks: design.rules.any(rule => rule.on is :kicked(_)),
  }
}

fn modes_named_by(rules: [Rule]) -> Set<Text> {
  var named = Set<Text>()
  for rule in rules {
    if rule.on is :timed_out(name) { named.add(name) }
    named.extend(rule.during)
    named.extend(rule.unless)
  }

  named
}

// Whether a step can earn nothing, since it only works a coil or a mode that just lights lamps.
pub fn Rulebook.is_warning(self, step: Step, modes: [Mode]) -> Bool {
  proved require modes.size == @modes and step.fits(@modes)

  match step {
    :pulse(_, _) | :hold(_) | :release(_) => true
    :start(mode) | :stop(mode) => modes[mode].multiplier == 1 and not @is_named[mode]
    :score(_) | :lock | :multiball(_) | :save(_) => false
  }
}

pub fn Rulebook.entries_for(self, cue: Cue, subject: Size) -> [Entry] {
  proved require subject < @subjects

  claim every entry in result { entry.fits(@modes, @rules) }

  @entries[place_of(cue, subject)]
}

fn place_of(cue: Cue, subject: Size) -> Int { subject * Cue.all.size + Int(cue) }

fn cue_of(design: Design, trigger: Trigger) -> (Cue, Size) fails Problem {
  match trigger {
    :closed(name) => (:closed, find_switch(design, name))
    :opened(name) => (:opened, find_switch(design, name))
    :entered(name) => (:entered, find_device(design, name))
    :ejected(name) => (:ejected, find_device(design, name))
    :kicked(name) => (:kicked, find_kicking_part(design, name))
    :filled(name) => (:filled, find_device(design, name))
    :timed_out(name) => (:timed_out, find_mode(design, name))
    :game_started => (:game_started, 0)
    :turn_started => (:turn_started, 0)
    :ball_saved => (:ball_saved, 0)
    :multiball_ended => (:multiball_ended, 0)
  }
}

fn entry_of(design: Design, rule: Rule, number: Size) -> Entry fails Problem {
  claim if succeeds { result.fits(design.modes.size, number + 1) }

  Entry {
    number,
    during: rule.during.map(name => find_mode(design, name)),
    unless: rule.unless.map(name => find_mode(design, name)),
    nth: rule.nth,
    steps: rule.then.map(action => step_of(design, action)),
  }
}

fn step_of(design: Design, action: Action) -> Step fails Problem {
  claim if succeeds { result.fits(design.modes.size) }

  match action {
    :score(points) => :score(points)
    :start(name) => :start(find_mode(design, name))
    :stop(name) => :stop(find_mode(design, name))
    :pulse(name) => {
      coil = find_coil(design, name)
      :pulse(coil.output, coil.pulse_ms)
    }
    :pulse_for(name, ms) => :pulse(find_coil(design, name).output, ms)
    :hold(name) => :hold(find_coil(design, name).output)
    :release(name) => :release(find_coil(design, name).output)
    :lock => :lock
    :multiball(count) => :multiball(count)
    :save(ms) => :save(ms)
  }
}

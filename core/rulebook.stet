// A design's rules, with each name replaced by a number, filed under the cue that runs them.
import ../design { Action, Count, Design, Millis, Rule, Trigger }
import ./balls { trough }
import ./bits { Bit }
import ./checks { Problem, check_names, find_coil, find_device, find_mode, find_switch }

// Each of the first six is about a switch, a device or a mode, whose number is its subject.
pub type Cue =
  | closed
  | opened
  | entered
  | ejected
  | filled
  | timed_out
  | game_started
  | turn_started
  | ball_saved
  | multiball_ended

pub type Step =
  | score(Size)
  | start(Size)
  | stop(Size)
  | pulse(Bit, Millis)
  | hold(Bit)
  | release(Bit)
  | lock
  | multiball(Count)
  | save(Millis)

pub data Entry {
  number: Size,
  during: List<Size>,
  unless: List<Size>,
  nth: Count,
  steps: List<Step>,
}

pub type Rulebook { entries: List<List<Entry>> }

pub fn Rulebook.new(design: Design) -> Rulebook fails Problem {
  check_names(design.modes.map(mode => mode.name))
  subjects = max(max(design.switches.size, design.modes.size), design.devices.size + 1)
  var entries = List.filled(subjects * Cue.all.size, List<Entry>())
  for number, rule in design.rules {
    (cue, subject) = cue_of(design, rule.on)
    if rule.then.has(:lock) and (cue != :entered or subject == trough) {
      fail :nothing_to_lock(number)
    }

    entries[place_of(cue, subject)].push(entry_of(design, rule, number))
  }

  Rulebook { entries }
}

pub fn Rulebook.entries_for(self, cue: Cue, subject: Size) -> [Entry] {
  @entries[place_of(cue, subject)]
}

fn place_of(cue: Cue, subject: Size) -> Int { subject * Cue.all.size + Int(cue) }

fn cue_of(design: Design, trigger: Trigger) -> (Cue, Size) fails Problem {
  match trigger {
    :closed(name) => (:closed, find_switch(design, name))
    :opened(name) => (:opened, find_switch(design, name))
    :entered(name) => (:entered, find_device(design, name))
    :ejected(name) => (:ejected, find_device(design, name))
    :filled(name) => (:filled, find_device(design, name))
    :timed_out(name) => (:timed_out, find_mode(design, name))
    :game_started => (:game_started, 0)
    :turn_started => (:turn_started, 0)
    :ball_saved => (:ball_saved, 0)
    :multiball_ended => (:multiball_ended, 0)
  }
}

fn entry_of(design: Design, rule: Rule, number: Size) -> Entry fails Problem {
  Entry {
    number,
    during: rule.during.map(name => find_mode(design, name)),
    unless: rule.unless.map(name => find_mode(design, name)),
    nth: rule.nth,
    steps: rule.then.map(action => step_of(design, action)),
  }
}

fn step_of(design: Design, action: Action) -> Step fails Problem {
  match action {
    :score(points) => :score(points)
    :start(name) => :start(find_mode(design, name))
    :stop(name) => :stop(find_mode(design, name))
    :pulse(name) => {
      coil = find_coil(design, name)
      :pulse(coil.output, coil.pulse_ms)
    }
    :pulse_for(name, ms) => :pulse(find_coil(design, name).output, ms)
    :hold(name) => :hold(find_coil(design, name).output)
    :release(name) => :release(find_coil(design, name).output)
    :lock => :lock
    :multiball(count) => :multiball(count)
    :save(ms) => :save(ms)
  }
}

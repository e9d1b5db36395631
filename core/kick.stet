// The tries of one coil to get a ball away, for a device or for the launcher. Its owner reads the
// switches, and says when to ask for a pulse and how each has turned out.
import ./drivers { Millis }

pub type Tries = Int where 1 <= it < 1 << 32

// A failure that isn't a jam goes straight back to idle, where it's tried again.
pub type Phase = idle | queued | watching | pausing

// A jam is only reported once, and its later failures are like any other.
pub type Failure = failed | jammed

pub type Kick {
  max_tries: Tries,
  jam_pause_ms: Millis,
  pub readonly phase: Phase = :idle,

  // What's left of the time to watch a pulse's ball, or of a jam's pause.
  pub readonly left_ms: Size = 0,
  failures: Size = 0,
}

pub fn Kick.new(max_tries: Tries, jam_pause_ms: Millis) -> Kick { Kick { max_tries, jam_pause_ms } }

pub fn Kick.is_jammed(self) -> Bool { @failures >= @max_tries }

// Whether the pulse that has been asked for follows one that failed.
pub fn Kick.is_retry(self) -> Bool { @phase == :queued and @failures > 0 }

pub fn Kick.is_due_a_verdict(self) -> Bool { @phase == :watching and @left_ms == 0 }

// Lets a millisecond pass. A pulse that's no longer waiting began in the last tick, and its ball is
// watched for watch_ms from now.
pub fn Kick.step(edit self, is_pulse_waiting: Bool, watch_ms: Size) {
  if @left_ms > 0 { @left_ms -= 1 }
  if @phase == :pausing and @left_ms == 0 { @phase = :idle }
  if @phase == :queued and not is_pulse_waiting {
    @phase = :watching
    @left_ms = watch_ms
  }
}

pub fn Kick.ask(edit self) { @phase = :queued }

// A pulse that never began isn't a try.
pub fn Kick.call_off(edit self) {
  if @phase == :queued { @phase = :idle }
}

// Ends a try without a verdict.
pub fn Kick.stop(edit self) { @phase = :idle }

// The next ball has all of its tries.
pub fn Kick.forget_failures(edit self) {
  @failures = 0
  if @phase == :pausing { @phase = :idle }
}

// The ball has gone, and no pulse is needed.
pub fn Kick.reset(edit self) {
  @stop()
  @forget_failures()
}

pub fn Kick.note_failure(edit self) -> Failure {
  was_jammed = @is_jammed()
  if not was_jammed { @failures += 1 }
  if not @is_jammed() {
    @stop()
    return :failed
  }

  @phase = :pausing
  @left_ms = @jam_pause_ms
  if was_jammed { :failed } else { :jammed }
}

// Faults wait here, in memory that's set aside before play, until the host collects them.
import ./bits { Bit }

pub type Fault =
  // A coil reached its limit while it was still wanted. This and the next hold the coil's output.
  | cut_off(Bit)
  // A pulse has to wait for its coil to cool.
  | too_hot(Bit)
  // A switch has been closed for too long. This holds its position in the design's switches.
  | stuck_switch(Size)
  // A kick didn't get its ball away, and will be repeated. This and the next four hold the
  // device's position in the design, where the trough is 0.
  | eject_failed(Size)
  // A device has used up its tries. It's still retried now and then.
  | jammed(Size)
  // A ball has left a device that didn't kick it.
  | ball_escaped(Size)
  // A device shows a ball when all of them are already accounted for. It's ignored.
  | extra_ball(Size)
  // A device's switches keep changing, so it can't count or eject its balls until they stop.
  | chattering(Size)
  // A launch didn't get its ball away, and will be repeated.
  | launch_failed
  // The launcher has used up its tries. It's still retried now and then.
  | launcher_jammed
  // The launcher's lane has stayed busy with no ball in play, and isn't stuck.
  | lane_not_clear
  // No ball in play has hit anything for a while, so coils were fired to free it.
  | ball_search
  // This many more balls are now counted as missing.
  | balls_missing(Size)
  | ball_found
  // A game was ended, since every ball is missing, jammed or in a device that chatters.
  | out_of_balls
  // This many later faults were dropped, because the host didn't collect the earlier ones. Like a
  // score, it stops at the largest Int.
  | reports_lost(Int)

pub data Report { at_ms: Int, fault: Fault }

pub type Capacity = Int where 1 <= it < 1 << 32

pub type FaultLog {
  ring: List<Report>,
  first: Size = 0,
  size: Size = 0,
  lost: Int = 0,
  now_ms: Int = 0,
} where first < ring.size and size <= ring.size

pub fn FaultLog.new(capacity: Capacity) -> FaultLog {
  FaultLog { ring: List.filled(capacity, Report { at_ms: 0, fault: :reports_lost(0) }) }
}

pub fn FaultLog.set_time(edit self, now_ms: Int) { @now_ms = now_ms }

// A full log keeps the oldest faults, since they're the likely cause of the rest.
pub fn FaultLog.add(edit self, fault: Fault) {
  claim never panics

  if @size == @ring.size {
    @lost = @lost.saturating_add(1)
    return
  }

  @ring[(@first + @size) % @ring.size] = Report { at_ms: @now_ms, fault }
  @size += 1
}

pub fn FaultLog.next(edit self) -> Report? {
  if @size == 0 {
    if @lost == 0 { return none }
    return Report { at_ms: @now_ms, fault: :reports_lost(replace(edit @lost, 0)) }
  }

  report = @ring[@first]
  @first = (@first + 1) % @ring.size
  @size -= 1
  report
}

import ./faults { Fault, FaultLog }

pub fn collect(edit log: FaultLog) -> List<Fault> {
  var faults = List<Fault>()
  while log.next() is some(report) { faults.push(report.fault) }
  faults
}

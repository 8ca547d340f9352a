// Why an engineer's request was rejected. The reply is "ERR" and the case's name.
pub type Rejection =
  | command    // There's no such command.
  | arguments  // An argument is missing, extra, malformed or out of range.
  | undefined  // There's no such signal.
  | exists     // The signal already has a different definition.
  | full       // There's no room for another signal.
  | switch     // A switch has no tolerance.
  | recorded   // The signal has a sample. For RETUNE, it's at the time of the change, or later.
  | tighter    // The tolerance is tighter than one that the signal has in that period.

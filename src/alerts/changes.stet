// What can happen to the alerts. The log saves these.
pub module

import ./alert { AlertId }
import ./passes { Pass }
import ./settling { Settlement }
import ./tracking { Knots }

// A change holds what was decided, and not only what was asked. So applying it again gives the same
// alerts, even in a later version whose rule for settling is different.
pub type Change =
  | add_pass(pass: Pass, settlement: Settlement?)
  | close(id: AlertId, at: Moment)
  | set_speed(id: AlertId, top_speed: Knots)
  | reopen(id: AlertId, at: Moment)

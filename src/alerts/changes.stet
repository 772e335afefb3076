// What can happen to the alerts, and why a command on one of them may be refused.
pub module

import ./alert { AlertId }
import ./passes { Name, Pass }
import ./settling { Settlement }
import ./tracking { Knots }

// A change is saved in the log. It holds what was decided, and not only what was asked. So applying
// it again gives the same alerts, even in a later version whose rule for settling is different.
pub type Change =
  | add_pass(pass: Pass, settlement: Settlement?)
  | close(id: AlertId, at: Moment)
  | set_speed(id: AlertId, top_speed: Knots)
  | reopen(id: AlertId, at: Moment)

// What to do about a command on one alert.
pub type Plan = make(Change) | already_done | refuse(Refusal)

pub type Refusal = no_such_alert | closed | other_is_open(beacon: Name, other: AlertId)

// One alert, and the rules that it keeps.
pub module

import geometry
import ./model
import ./passes { Name, Pass }
import ./settling { Fix, Settlement }
import ./tracking { Knots, Sighting, Track }

// Alerts are numbered from 1, in the order that they were opened.
pub type AlertId = Int where it >= 1

// A closure that a reopening ended. The alert took no pass in between.
pub data PastClosure {
  closed_at: Moment,
  reopened_at: Moment,
  pass_count: Int,  // how many passes the alert had then
}

pub data Alert {
  id: AlertId,
  beacon: Name,
  passes: List<Pass> = [],  // in the order that they were fed
  settlement: Settlement? = none,
  closed_at: Moment? = none,              // none while it's open
  past_closures: List<PastClosure> = [],  // in the order that they were recorded
  top_speed: Knots = tracking.default_top_speed,
}

pub fn Alert.is_open(self) -> Bool { @closed_at is none }

pub fn Alert.is_ambiguous(self) -> Bool { @settlement is none }

// Returns the index of the pass that gave one of the settlement's fixes.
internal fn Alert.index_of(self, fix: Fix) -> Size {
  @passes.find_where(pass => pass.id.name == fix.pass)
    else panic("an alert has the passes that settled it")
}

// Returns none if the alert is ambiguous. A track is never stored, since any pass may change it.
pub fn Alert.track(self) -> Track? {
  claim (result is none) == (@settlement is none)
  claim if result is some(track) and @settlement is some(settlement) {
    track.top_speed == @top_speed
      and track.is_made_from(@passes)
      and track.first.candidate == settlement.position()
      and track.first.pass
        == if settlement.position() == settlement.settling.candidate {
          settlement.settling.pass
        } else {
          settlement.earlier.pass
        }
      and any pass in @passes {
        pass.id.name == track.first.pass and pass.time == track.first.time
      }
  }

  settlement = try @settlement
  fix = settlement.chosen()
  source = @passes[@index_of(fix)]
  first = Sighting { pass: fix.pass, time: source.time, candidate: fix.candidate }
  tracking.follow(first, @passes, @top_speed)
}

// An alert has only its own beacon's passes, and each past closure has a place among them. If it's
// settled, two different ones of them agree.
pub spec fn is_sound(alert: Alert) -> Bool {
  (every pass in alert.passes { pass.id.beacon == alert.beacon })
    and not alert.passes.is_empty()
    and (every past in alert.past_closures { 1 <= past.pass_count <= alert.passes.size })
    and if alert.settlement is some(settlement) {
      settlement.earlier.pass != settlement.settling.pass
        and geometry.agree(settlement.earlier.candidate, settlement.settling.candidate)
        and (any pass in alert.passes { model.gave(pass, settlement.earlier) })
        and (any pass in alert.passes { model.gave(pass, settlement.settling) })
    }
}

// No pass or closure is lost, and a settlement never changes. Nothing about a closed alert does
// either, unless its closure is on record as ended by a reopening.
pub spec fn is_kept(was: Alert, now: Alert) -> Bool {
  now.beacon == was.beacon
    and was.passes.size <= now.passes.size
    and now.passes[..was.passes.size] == was.passes
    and (was.is_ambiguous() or now.settlement == was.settlement)
    and was.past_closures.is_prefix_of(now.past_closures)
    and (was.is_open()
      or now == was
      or (now.past_closures.get(was.past_closures.size) is some(ended)
        and ended.closed_at == was.closed_at
        and ended.pass_count == was.passes.size))
}

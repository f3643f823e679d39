// Judges a whole passage for one departure time.
import ./instant { Seconds }
import ./limits { Clearance, Finding, Gap, measure }
import ./passage { Passage }
import ./safety

// A passage that breaks a limit and also lacks data is `breaks_limits`, since more data can't help.
pub type Verdict = cleared | breaks_limits | lacks_data

// There's one finding for each leg of the passage.
pub data Judgment { verdict: Verdict, findings: List<Finding>, tightest: Tightest? }

pub type Side = under_keel | overhead

// The clearance with the fewest centimeters to spare. `leg` is an index into the passage's legs.
pub data Tightest { leg: Size, side: Side, clearance: Clearance }

pub fn judge(passage: Passage, departure: Seconds) -> Judgment {
  claim (result.verdict is :cleared) == safety.is_safe_throughout(passage, departure)

  // A limit is said to be broken just where the tables show it, whichever others fall short. Data
  // is only said to be missing where a table falls short.
  claim (result.verdict is :breaks_limits)
    == any leg in passage.legs { safety.is_shown_unsafe(passage, leg, departure) }
  claim if result.verdict is :lacks_data {
    any leg in passage.legs { not safety.has_data(passage, leg, departure) }
  }

  // Whatever the rules for a stretch say, no ship is cleared without a tide to float on.
  claim if result.verdict is :cleared {
    every leg in passage.legs {
      leg.tide.points[0].x <= departure + leg.occupancy.enters
        and departure + leg.occupancy.leaves <= leg.tide.points[leg.tide.points.size - 1].x
    }
  }

  // Whatever the margins are, no cleared ship touches the bottom or a bridge.
  claim if result.verdict is :cleared {
    every leg in passage.legs { safety.touches_nothing(passage, leg, departure) }
  }

  // The tightest point is one of the findings' clearances, and none has less to spare.
  claim result.findings == passage.legs.map(leg => measure(passage, leg, departure))
  claim is_among(result.findings, result.tightest)
  claim every finding in result.findings { is_no_tighter(finding, result.tightest) }
  claim if result.tightest is some(point) { is_first(result.findings, point) }

  // So what it has to spare is just what the ship really has, wherever the tables can say.
  claim (result.tightest is not none)
    == any leg in passage.legs { safety.has_a_clearance(passage, leg, departure) }
  claim if result.tightest is some(point) {
    every cm: Gap {
      (cm <= point.clearance.spare_cm())
        == every leg in passage.legs { safety.has_to_spare(cm, passage, leg, departure) }
    }
  }

  findings = passage.legs.map(leg => measure(passage, leg, departure))
  Judgment { verdict: verdict(findings), tightest: tightest(findings), findings }
}

fn verdict(findings: [Finding]) -> Verdict {
  if findings.all(finding => finding.is_clear()) {
    :cleared
  } else if findings.any(finding => finding.breaks_a_limit()) {
    :breaks_limits
  } else {
    :lacks_data
  }
}

fn clearance_on(side: Side, finding: Finding) -> Clearance? {
  match side {
    :under_keel => finding.under_keel
    :overhead => finding.tide?.overhead
  }
}

// Of equally tight points, this takes the earliest leg's, and the keel before the bridge.
fn tightest(findings: [Finding]) -> Tightest? {
  claim is_among(findings, result)
  claim every finding in findings { is_no_tighter(finding, result) }
  claim if result is some(point) { is_first(findings, point) }

  var found: Tightest? = none
  for leg, finding in findings {
    for side in [Side.under_keel, Side.overhead] {
      clearance = clearance_on(side, finding) else continue
      if found is some(point) and point.clearance.spare_cm() <= clearance.spare_cm() { continue }
      found = Tightest { leg, side, clearance }
    }
  }

  found
}

spec fn is_among(findings: [Finding], tightest: Tightest?) -> Bool {
  point = tightest else return true
  finding = findings.get(point.leg) else return false
  match point.side {
    :under_keel => finding.under_keel == point.clearance
    :overhead => finding.tide?.overhead == point.clearance
  }
}

spec fn is_no_tighter(finding: Finding, tightest: Tightest?) -> Bool {
  point = tightest else return finding.under_keel is none and finding.tide?.overhead is none
  finding.has_to_spare(point.clearance.spare_cm())
}

// Whether every clearance that comes before `point` has more to spare.
spec fn is_first(findings: [Finding], point: Tightest) -> Bool {
  least = point.clearance.spare_cm()
  every leg, finding in findings {
    (if leg < point.leg { finding.has_to_spare(least + 1) })
      and if leg == point.leg and point.side is :overhead and finding.under_keel is some(keel) {
        keel.spare_cm() > least
      }
  }
}

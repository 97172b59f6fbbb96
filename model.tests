// What a report's figures should be, for other modules' tests.

import ./estimate { Estimate }
import ./report { Report }
import ./sampler { Draw }

pub fn exactly(value: F64) -> Estimate {
  Estimate { value, standard_error: 0.0, low: value, high: value }
}

// A plain model of the estimates, which works from the record, a draw at a time. It returns how
// many photos the chosen draws stand for.
pub fn photos_behind(report: Report, is_chosen: fn(Draw) -> Bool) -> F64 {
  var photos = 0.0
  for draw in report.draws.filter(is_chosen) {
    group = report.groups[draw.group]
    covered = match draw.round {
      :pilot => group.pilot_covers
      :follow_up => group.photos - group.pilot_covers
    }

    alike = report.draws.count(other => other.group == draw.group and other.round == draw.round)
    photos += F64(covered) / F64(alike)
  }

  photos
}

pub fn expect_ratio(share: Estimate?, part: F64, whole: F64) {
  expect (share is none) == (whole == 0.0)
  if share is some(estimate) { expect (estimate.value - part / whole).abs() < 1e-9 }
}

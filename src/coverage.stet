// How much of a policy's combinations a run covers, which the end of its report gives.
import ./combinations { Choices }
import ./policy { Rule, Window }
import ./request { Request }

// How many requests were generated, how many it takes to try every combination, and the hours that
// both were limited to.
pub data Coverage { generated: Int, combinations: i128, hours: Window? }

pub fn Coverage.is_sample(self) -> Bool { @generated < @combinations }

pub fn coverage_of(rules: [Rule], requests: [Request], hours: Window?) -> Coverage {
  claim result.hours == hours

  Coverage {
    generated: requests.size,
    combinations: Choices.for_policy(rules, hours).combination_count(),
    hours,
  }
}

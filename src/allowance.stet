// What's left of a shipper's allowance. Time is counted in seconds, and only rounded to be shown.
import ./cooling { Instant, Report, count_warm }

pub data Allowance { minutes: Int, used_seconds: Int }

// Goods that have used exactly their allowance are still good.
pub fn Allowance.is_exceeded(self) -> Bool { @used_seconds > @minutes * 60 }

// Whether the goods can spend this span in the carrier that has this log.
pub fn Allowance.tolerates(self, carrier: [Report], from: Instant, until: Instant) -> Bool {
  claim result == (@used_seconds + count_warm(carrier, from, until) <= @minutes * 60)

  @used_seconds + cooling.warm_seconds(carrier, from, until) <= @minutes * 60
}

pub fn Allowance.used_minutes(self) -> Int {
  claim (result - 1) * 60 < @used_seconds <= result * 60

  @used_seconds.ceil_div(60)
}

pub fn Allowance.remaining_minutes(self) -> Int {
  // It's every whole minute that the goods can still take, and never more.
  claim if @used_seconds > @minutes * 60 {
    result == 0
  } else {
    @used_seconds + result * 60 <= @minutes * 60 < @used_seconds + (result + 1) * 60
  }

  max(@minutes - @used_minutes(), 0)
}

expect Allowance { minutes: 2, used_seconds: 61 }.used_minutes() == 2
expect Allowance { minutes: 2, used_seconds: 61 }.remaining_minutes() == 0
expect not Allowance { minutes: 2, used_seconds: 120 }.is_exceeded()
expect Allowance { minutes: 2, used_seconds: 121 }.is_exceeded()

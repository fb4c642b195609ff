// What's left of a shipper's allowance. Time is counted in seconds, and only rounded to be shown.
import json { Json }
import ./cooling { Instant, Report, count_both_warm }
import ./timeline

pub data Allowance { minutes: Int, used_seconds: Int }

// Goods that have used exactly their allowance are still good.
pub fn Allowance.is_exceeded(self) -> Bool { @used_seconds > @minutes * 60 }

// Whether the goods can spend this span in a place. `place` is its log, and `outside` is that of
// what it's inside, or else is empty.
pub fn Allowance.tolerates(
  self,
  place: [Report],
  outside: [Report],
  from: Instant,
  until: Instant,
) -> Bool {
  claim result == (@used_seconds + count_both_warm(place, outside, from, until) <= @minutes * 60)

  @used_seconds + timeline.warm_seconds(place, from, until, outside) <= @minutes * 60
}

// A trip that's overdue can't be judged, since nobody knows how much of it is left.
pub type Verdict = fits | needs_refrigerated_van | over_allowance | overdue
pub Verdict is Json

pub fn Allowance.verdict(
  self,
  place: [Report],
  outside: [Report],
  now: Instant,
  due: Instant,
) -> Verdict {
  spec is_too_warm = @used_seconds + count_both_warm(place, outside, now, due) > @minutes * 60
  claim (result == :over_allowance) == (@used_seconds > @minutes * 60)
  claim (result == :overdue) == (now > due and @used_seconds <= @minutes * 60)
  claim if now <= due { (result == :fits) == not is_too_warm }
  claim (result == :needs_refrigerated_van) == (is_too_warm and @used_seconds <= @minutes * 60)

  if @is_exceeded() { return :over_allowance }
  if now > due { return :overdue }
  if @tolerates(place, outside, now, due) { :fits } else { :needs_refrigerated_van }
}

pub fn Allowance.used_minutes(self) -> Int {
  claim (result - 1) * 60 < @used_seconds <= result * 60

  @used_seconds.ceil_div(60)
}

pub fn Allowance.remaining_minutes(self) -> Int {
  // It's every whole minute that the goods can still take, and never more.
  claim if @used_seconds > @minutes * 60 {
    result == 0
  } else {
    @used_seconds + result * 60 <= @minutes * 60 < @used_seconds + (result + 1) * 60
  }

  max(@minutes - @used_minutes(), 0)
}

expect Allowance { minutes: 2, used_seconds: 61 }.used_minutes() == 2
expect Allowance { minutes: 2, used_seconds: 61 }.remaining_minutes() == 0
expect not Allowance { minutes: 2, used_seconds: 120 }.is_exceeded()
expect Allowance { minutes: 2, used_seconds: 121 }.is_exceeded()

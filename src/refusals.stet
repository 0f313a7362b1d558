// Why the engine, the store or the watches may refuse a step that was written correctly.
import time

pub type Refusal =
  | clock_goes_back(now: Moment)
  | jump_too_far(now: Moment, max_days: Int)
  | time_out_of_range
  | future_reading(now: Moment)
  | conflicting_reading
  | name_in_use(Text)
  | already_watched(Text)
  | not_watched(Text)
  | too_many_rounds(watch: Text, limit: Int)
  | round_out_of_range(watch: Text)

pub Refusal is Shown {
  fn text(self) -> Text {
    match self {
      :clock_goes_back(now) => "the clock is at {time.Timestamp.of(now)}, and can't go back"
      :jump_too_far(now, max_days) => "the clock is at {time.Timestamp.of(now)}, and `at` can't "
        + "move it forward by more than {max_days} days. If you mean to, use `wait`"
      :time_out_of_range => "that goes past the year 9999"
      :future_reading(now) =>
        "the clock is at {time.Timestamp.of(now)}, which is before this reading was taken"
      :conflicting_reading => "this sensor already has another value at that time"
      :name_in_use(name) => "there's already a decision named {name}"
      :already_watched(name) => "there's already a running watch named {name}"
      :not_watched(name) => "there's no running watch named {name}"
      :too_many_rounds(watch, limit) => "that would begin over {limit} rounds of {watch}"
      :round_out_of_range(watch) => "that would put the next round of {watch} past the year 9999"
    }
  }
}

// A later time has no four-digit year to be printed with, so nothing may be set for one.
pub fn is_out_of_range(moment: Moment) -> Bool { moment.ms() > time.max_millis }

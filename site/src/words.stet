// Times and lists as people say them.

// This rounds up, so that a countdown reaches zero only when the time has gone.
pub fn whole_seconds(time: Duration) -> Int { time.round_up(1s).seconds() }

pub fn countdown(time: Duration) -> Text {
  seconds = whole_seconds(time)
  "{seconds / 60}:{(seconds % 60).zero_pad(2)}"
}

expect [0s, 1ms, 59.5s, 125s].map(countdown) == ["0:00", "0:01", "1:00", "2:05"]

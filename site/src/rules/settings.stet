// All that the supervisor sets. The drill only ever sees the limits.
import json { Json }
import ./grading { Limits, usual_limits }

pub const fastest_pace = 3
pub const slowest_pace = 15
pub const lowest_mark = 50
pub const mark_step = 5

// How many seconds a test allows for each orange.
pub type Pace = Int where fastest_pace <= it <= slowest_pace

// The percentage that she has to get right in a test.
pub type PassMark = Int where lowest_mark <= it <= 100 and it % mark_step == 0

pub data Settings { limits: Limits, pace: Pace, pass_mark: PassMark }

pub Settings is Json

pub const usual_settings = Settings { limits: usual_limits, pace: 8, pass_mark: 80 }

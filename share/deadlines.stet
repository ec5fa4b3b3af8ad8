// The usual deadline for answering. It's on the hour, which is easier to read and to edit.
pub fn a_week_after(now: Moment) -> Moment { now.round_down(1h) + 24h * 7 }

// Whether companies that are asked now would have long enough to answer.
pub fn is_fair_notice(deadline: Moment, now: Moment) -> Bool { now + 72h <= deadline }

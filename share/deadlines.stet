// The usual deadline for answering. It's on the hour, which is easier to read and to edit.
pub fn a_week_after(now: Moment) -> Moment {
  now + 24h * 7 - Duration.from_ms(now.ms().floor_mod(1h.ms()))
}

// A company's turn with the production: the days on which it has the scenery and the costumes.
import time

pub type Venue = Text where it.char_count() <= 100, "Keep the venue to 100 characters."

pub data Turn { partner_id: Int, venue: Venue, first_day: time.Date, last_day: time.Date }
  where first_day <= last_day, "The last day can't be before the first."

pub fn Turn.overlaps(self, other: Turn) -> Bool {
  @first_day <= other.last_day and other.first_day <= @last_day
}

// Whether each turn is over before the next one begins.
pub fn follow_one_another(turns: [Turn]) -> Bool {
  every i in 1..turns.size { turns[i - 1].last_day < turns[i].first_day }
}

// How much one manager can add. Nothing is ever deleted, and each partner's screens read all of a
// production's additions and turns. These are far above what a real production needs.
import calls

pub table Quota | most: Int | holder: Str {
  productions   | 200       | "manager"
  additions     | 500       | "production"
  turns         | 500       | "production"
}

// Refuses to add another, if there are this many already.
pub fn Quota.check_room(self, count: Int) {
  if count >= @most {
    fail calls.invalid("A {@holder} can have at most {@most} {@name}.")
  }
}

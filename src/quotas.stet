// How much can be added. Nothing is ever deleted, and each partner's screens read all of a
// production's additions and turns, and its partners' entries. These are far above what a real
// production needs.
import calls

pub table Quota | most: Int | holder: Str  | things: Str {
  productions   | 200       | "manager"    | "productions"
  additions     | 500       | "production" | "additions"
  turns         | 500       | "production" | "turns"
  counted       | 200       | "company"    | "entries that count"
  waiting       | 10        | "company"    | "entries waiting"
}

// Refuses to add another, if there are this many already.
pub fn Quota.check_room(self, count: Int) {
  if count >= @most {
    fail calls.invalid("A {@holder} can have at most {@most} {@things}.")
  }
}

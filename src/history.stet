// Who did what, and when. The newest line comes first.
import server/backend { User }
import server/store
import ./access
import ./account
import ./event { Deed, Event, Subject }
import ./state { State }

pub data HistoryLine { key id: Text, at: Moment, who: Text, deed: Deed, subject: Subject? }

// `next` is what to pass as `before` for the following page, if there is one. The lines aren't
// payments, but replies have always called them `entries`, and callers go by that.
pub data HistoryPage { entries: List<HistoryLine>, next: Text? }

const page_size = 50

export query page(user: User, db: State, production_id: Text, before: Text?) -> HistoryPage {
  HistoryPage(db, access.viewer(db, user, production_id).events(db, before else "", page_size))
}

export query of_addition(
  user: User,
  db: State,
  production_id: Text,
  id: Text,
  before: Text?,
) -> HistoryPage {
  viewer = access.viewer(db, user, production_id)
  HistoryPage(db, viewer.events_about(db, id, before else "", page_size))
}

fn HistoryPage.new(db: State, found: store.Page<(Text, Event)>) -> HistoryPage {
  HistoryPage {
    entries: found.items.map(((id, event)) => HistoryLine(db, id, event)),
    next: found.next,
  }
}

fn HistoryLine.new(db: State, id: Str, event: Event) -> HistoryLine {
  HistoryLine {
    id,
    at: event.at,
    who: account.name_of(db, event.user_id),
    deed: event.deed,
    subject: event.subject,
  }
}

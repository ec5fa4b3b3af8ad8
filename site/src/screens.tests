// Opening a production's screens, as one of its cast.
import test_tabs { BrowserTab }
import server/scenarios { TestClient }
import /src/samples { Cast }

pub fn open_addition(cast: Cast, who: TestClient, id: Str) -> BrowserTab {
  who.open_tab("/productions/{cast.id}/additions/{id}")
}

pub fn open_partners(cast: Cast, who: TestClient) -> BrowserTab {
  who.open_tab("/productions/{cast.id}/partners")
}

pub fn open_payments(cast: Cast, who: TestClient) -> BrowserTab {
  who.open_tab("/productions/{cast.id}/payments")
}

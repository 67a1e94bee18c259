import server/db { Page }
import server/owned

// Reads a list's `after` and `limit` from the query string.
pub type Paging = owned.Wanted<200>

pub fn map<T, U: Owned>(page: Page<T>, view: fn(T) -> U) -> Page<U> {
  Page { items: page.items.map(view), next: page.next }
}

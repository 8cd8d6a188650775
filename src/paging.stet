// Lists are sent in pages. A page's `next` is the `from` of the following one.
import json { Json }
import server/http
import server/store

pub type PageSize = Int where 1 <= it <= 1000
pub data Wanted { from: Text = "", limit: PageSize = 100 }
pub Wanted is http.Query

pub data Page<T> { items: List<T>, next: Text? }
pub Page<T: Json> is Json { writes_null = true }

pub fn Page.new<T: Owned>(take page: store.Page<T>) -> Page<T> {
  Page { items: page.items, next: page.next }
}

// Returns the cursor that's `count` rows on from `from`, or none if no row comes after those.
pub fn skip<K: store.SavedKey, V: Copy + Owned>(
  take rows: store.Iter<K, V>,
  from: Str,
  count: Int,
) -> Text? {
  require count > 0

  // The store only makes a cursor for a page's last item, so ask for a page of just that row.
  var seen = 0
  rows.page(from, 1, (_, _) => {
    seen += 1
    if seen < count { none } else { some(seen) }
  }).next
}

// Lists are sent in pages. A page's `next` is the `from` of the following one.
import json { Json }
import server/http
import server/store

pub type PageSize = Int where 1 <= it <= 1000
pub data Wanted { from: Text = "", limit: PageSize = 100 }
pub Wanted is http.Query

pub data Page<T> { items: List<T>, next: Text? }
pub Page<T: Json> is Json { writes_null = true }

pub fn Page.new<T: Owned>(take page: store.Page<T>) -> Page<T> {
  Page { items: page.items, next: page.next }
}

// Lists are sent a page at a time. A page's `next` is the `from` of the following one.
import json { Json }
import server/http
import server/store

pub type PageSize = Int where 1 <= it <= 500
pub data Wanted is http.Query { from: Text = "", limit: PageSize = 100 }

pub data Page<T: Owned> { items: List<T>, next: Text? }
pub Page<T: Json + Owned> is Json { writes_null = true }

pub fn of<T: Owned>(take page: store.Page<T>) -> Page<T> {
  Page { items: page.items, next: page.next }
}

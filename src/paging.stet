// How a long list is asked for and sent.
import json { Json }
import server/http
import server/store

pub type PageSize = Int where 1 <= it <= 1_000

// `from` is the `next` of the page before.
pub data Wanted { from: Text = "", limit: PageSize = 100 }
pub Wanted is http.Query

pub data Page<T: Owned> { items: List<T>, next: Text? }
pub Page<T: Json + Owned> is Json { writes_null = true }

pub fn reply<T: Owned>(take page: store.Page<T>) -> Page<T> {
  Page { items: take page.items, next: take page.next }
}

// How every list is sent: a page at a time, with the cursor for the next.
import json { Json }
import server/http
import server/store

type PageSize = Int where 1 <= it <= 1_000

pub data Wanted is http.Query { from: Text = "", limit: PageSize = 100 }

pub data Listing<T> { items: List<T>, next: Text? }
pub Listing<T: Json> is Json

// The wanted page of these rows, with an item for each.
pub fn Wanted.page_of<K: store.SavedKey, V: Copy + Owned, In: store.Place<V>, O: store.Order<K, V, In>, T: Owned, E>(
  self,
  take rows: store.Iter<K, V, In, O>,
  to_item: fn(K, V) -> T fails E,
) -> Listing<T> fails E {
  require not rows.has_started

  page = rows.page<T>(@from, @limit, (key, value) => to_item(key, value))
  Listing { items: page.items, next: page.next }
}

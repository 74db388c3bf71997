// How lists are sent, a page at a time.
import json { Json }
import server/http
import server/store

pub type PageSize = Int where 1 <= it <= 200

// `cursor` is the previous page's `next`.
pub data Wanted is http.Query { cursor: Text = "", limit: PageSize = 50 }

pub data Page<Item: Owned> { items: List<Item>, next: Text? }
pub Page<Item: Json> is Json { writes_null = true }

// Whether `sent` is a page that the store gave for `wanted`, with its items and its `next` as they
// were. `V` and `O` are the row and the order of the list's walk.
//
// This can't see the walk, and a `limit` on that would cap all of its pages together. So each list
// also claims that it sets none.
pub spec fn is_stores_page<V: Copy + Owned, O: store.Order<Text, V, store.InMemory>, Item: Owned>(
  wanted: Wanted,
  sent: Page<Item>,
) -> Bool {
  any store.Iter<Text, V, store.InMemory, O>.page<Item>(_, cursor, limit, _, _) returned page {
    cursor == wanted.cursor
      and limit == wanted.limit
      and identical(sent.items, page.items)
      and sent.next == page.next
  }
}

pub fn reply<Item: Owned>(take page: store.Page<Item>) -> Page<Item> {
  Page { items: page.items, next: page.next }
}

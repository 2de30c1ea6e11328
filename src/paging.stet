// Every list is sent in pages, in the same form.
import json { Json }
import server/http
import server/store

pub type PageSize = Int where 1 <= it <= 500

// `from` is the previous page's `next`.
pub data PageQuery is http.Query { from: Text = "", limit: PageSize = 100 }

pub data Page<Item: Owned> { items: List<Item>, next: Text? }
pub Page<Item: Json> is Json { writes_null = true }

pub fn Page.of<Item: Owned>(take page: store.Page<Item>) -> Page<Item> {
  Page { items: page.items, next: page.next }
}

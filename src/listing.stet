// Lists a member's runs or sweeps, newest first.
import system { no_limit }
import server/http
import server/store { Page }
import ./access { Viewer }

type PageSize = Int where 1 <= it <= 200

// The page of a list that a client asks for.
pub data Wanted is http.Query { from: Text = "", limit: PageSize = 50 }

// Returns an item for each of the viewer's rows on the wanted page. If `wanted` is none, the page
// has them all. `item_for` is given a row's id and the row, and returns none to leave it out.
pub fn newest_first<Row: Copy + Owned, Item: Owned>(
  table: store.Table<(Text, Text), Row>,
  viewer: Viewer,
  wanted: Wanted?,
  item_for: fn(Str, Row) -> Item?,
) -> Page<Item> {
  rows = table.all().under(viewer.customer()).reversed()
  match wanted {
    some(Wanted { from, limit }) => rows.page(from, limit, ((_, id), row) => item_for(id, row))
    none => rows.page("", no_limit, ((_, id), row) => item_for(id, row), max_bytes: no_limit)
  }
}

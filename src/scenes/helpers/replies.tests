// Reads the server's pages, spreadsheets and JSON.
import csv
import html
import server/scenarios { Reply, TestClient }

// The part of `text` that's between the first `open` and the `close` after it.
pub fn between(text: Str, open: Str, close: Str) -> Str {
  (text.cut_text(open).1 else panic("there's no {open}")).cut_text(close).0
}

// What follows each `opening` in the text, as far as the next.
pub fn pieces_after(text: Str, opening: Str) -> List<Text> {
  text.split_text(opening).list()[1..].map(piece => copy piece)
}

// The pieces of text between the tags of some HTML.
pub fn texts_in(markup: Str) -> List<Text> {
  markup.split('<')
    .map(piece => html.unescape((piece.cut('>').1 else "").trim()))
    .filter(text => not text.is_empty())
}

// Whether the page has a link to this path with a letter or a digit to click on.
pub fn has_visible_link(page: Str, path: Str) -> Bool {
  pieces_after(page, "<a href=\"{path}\">").any(rest => {
    html.unescape(rest.cut_text("</a>").0).bytes.any(byte => byte.is_letter() or byte.is_digit())
  })
}

// The text of the cells in each table row of a page, apart from headings.
pub fn table_rows_in(page: Str) -> List<List<Text>> {
  pieces_after(page, "<tr")
    .map(row => pieces_after(row, "<td>").map(cell => copy cell.cut_text("</td>").0))
    .filter(cells => not cells.is_empty())
}

pub fn page_of(client: TestClient, answer: Reply) -> Text {
  client.get("/sweeps/{answer.text_at("id")}").body
}

pub data Cell { link: Text, lines: List<Text> }

// The cells of a sweep's page, row by row.
pub fn grid_in(page: Str) -> List<List<Cell>> {
  pieces_after(between(page, "</thead>", "</table>"), "<tr>").map(row => {
    pieces_after(row, "<td")
      .map(cell => Cell { link: between(cell, "href='", "'"), lines: texts_in(cell) })
  })
}

pub const meets_mark = "✓ Meets the goal"
pub const best_mark = "★ Best"

// Returns the rows below the headings. Excel keeps only 32,767 characters of a cell.
pub fn open_in_a_spreadsheet(file: Str) -> List<List<Text>> {
  rows = csv.rows(file, ',')
  for row in rows {
    for cell in row { expect cell.size <= 32_767 }
  }

  copy rows[1..]
}

// One part of each result, as JSON.
pub fn column_of(answer: Reply, path: Str) -> Text {
  List
    .filled_by(answer.int_at("results.size"), at => answer.json_at("results.{at}.{path}"))
    .join(" ")
}

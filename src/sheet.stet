// Reads CSV files by their column names, and says where they're wrong.
import csv
import time

pub data Mistake { line: Size, message: Text }

// A cell's text has no spaces around it.
pub data Cell { text: Str, column: Str, line: Size }

pub fn Cell.mistake(self, complaint: Str) -> Mistake {
  Mistake { line: @line, message: "{@column} \"{@text}\" {complaint}" }
}

pub fn Cell.name(self) -> Str {
  if @text.is_empty() { fail Mistake { line: @line, message: "{@column} is blank" } }
  @text
}

pub fn Cell.date(self) -> time.Date {
  time.Date.parse(@text) else fail @mistake("isn't a date such as 2026-01-31")
}

// Calls `handle` with each row's cells, in the order of `columns`. Other columns are ignored.
pub fn each_row<n>(text: Str, columns: [Str; n], handle: fn([Cell; n]) fails Mistake) {
  read_rows(text, columns, handle) catch csv.ParseError(e) {
    fail Mistake { line: e.line, message: "{e.kind.message()}" }
  }
}

fn read_rows<n>(text: Str, columns: [Str; n], handle: fn([Cell; n]) fails Mistake) {
  var (reader, places) = open(text, columns)
  width = reader.row.size
  while next_filled_row(edit reader) {
    if reader.row.size != width {
      fail csv.ParseError { line: reader.line, kind: :wrong_cell_count }
    }

    var cells = [Cell { text: "", column: "", line: reader.line }; n]
    for i, edit cell in cells {
      (cell.text, cell.column) = (reader.row[places[i]].trim(), columns[i])
    }

    handle(cells)
  }
}

// Returns false if only blank rows are left. A spreadsheet saves one as a line of commas.
fn next_filled_row(edit reader: csv.Reader) -> Bool {
  while reader.next() {
    if reader.row.any(cell => not cell.is_blank()) { return true }
  }

  false
}

pub fn has_only_blank_rows(text: Str) -> Bool {
  var reader = csv.reader(text, ',')
  (not next_filled_row(edit reader)) catch _ { false }
}

// Returns a reader whose current row is the header, and each column's place in that.
pub fn open(text: Str, columns: [Str]) -> (csv.Reader, List<Size>) {
  var reader = csv.reader(text, ',')
  _ = next_filled_row(edit reader)
  names = reader.row.map(name => name.trim().lower_ascii())
  places = columns.map(column => find_column(names, column, reader.line))
  (reader, places)
}

fn find_column(names: [Text], column: Str, line: Size) -> Size {
  if names.count(name => name == column) > 1 {
    fail Mistake { line, message: "more than one column is named {column}" }
  }

  names.find_where(name => name == column)
    else fail Mistake { line, message: "there's no column named {column}" }
}

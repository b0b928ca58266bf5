// The rule by which every table is searched, on the page or on the server.
import text_search

// A comma that's typed parts two words, as in "Lee,4A".
pub fn words_of(typed: Str) -> List<Text> {
  plain = text_search.fold(typed).replace(",", " ")
  plain.words().map(word => Text(word))
}

// A row's text, ready to be searched.
pub type RowText { plain: Text }

// A comma that's shown is skipped, so that "1000" finds "1,000".
pub fn RowText.new(cells: [Text]) -> RowText {
  RowText { plain: text_search.fold(cells.join(" ")).replace(",", "") }
}

pub fn RowText.has_all(self, words: [Text]) -> Bool { words.all(word => @plain.contains(word)) }

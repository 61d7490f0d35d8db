// Lays out the plain text that people read.
import unicode { Align }

// Indents a table under its headings. Names from the gradebook are only shown through this, since
// it makes their control characters safe for a terminal.
pub fn listing(headings: [Text], alignments: [Align], rows: [List<Text>]) -> Text {
  table_text = unicode.format_table([copy headings] + rows, alignments)
  table_text.lines().map(line => "    {line}").join("\n")
}

pub fn paragraphs(parts: [Text]) -> Text { parts.join("\n\n") + "\n" }

pub fn plain<D: Decimal>(number: D) -> Text { number.text().without_trailing_zeros() }

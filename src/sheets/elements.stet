// The pieces of markup that all of the sheets are made of.
import markup

pub fn both(spanish: Str, english: Str) -> Html { "{spanish} <i lang='en'>{english}</i>" }

pub fn heading(title: Html) -> Html { "<h2>{title}</h2>" }
pub fn paragraph(words: Html) -> Html { "<p>{words}</p>" }

fn head(title: Html) -> Html { "<th>{title}</th>" }
fn cell(value: Html) -> Html { "<td>{value}</td>" }

pub fn row(title: Html, values: [Html]) -> Html {
  "<tr>{head(title)}{values.map(value => cell(value))}</tr>\n"
}

// `columns` has each one's name in Spanish and in English. `intro` goes between the heading and
// the table, and is some advice, or just a line break in the page's source.
pub data Table { title: Html, intro: Html = "", columns: List<(Text, Text)>, rows: List<Html> }

// A table with no rows is left out, and so is its heading.
pub fn Table.html(self) -> Html {
  if @rows.is_empty() { return "" }

  heads = @columns.map(((spanish, english)) => head(both(spanish, english)))
  "{heading(@title)}{@intro}<table><tr>{heads}</tr>{@rows}</table>"
}

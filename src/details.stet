// The text below the list. It's gathered before it's drawn, so that it can be given the rows that
// it needs, and so that it's only ever cut at its end.
import extra/term_ui as ui
import extra/tui { Run, Style }

pub type Details { paragraphs: List<Run> = [] }

pub fn Details.new() -> Details { Details {} }

pub fn Details.add(edit self, take text: Text, style: Style = Style {}) {
  @paragraphs.push(Run { text: if @paragraphs.is_empty() { text } else { "\n{text}" }, style })
}

pub fn Details.add_heading(edit self, take text: Text) { @add(text, Style { bold: true }) }

pub fn Details.rows(self, columns: Size) -> Size { tui.wrap(@paragraphs, columns).size }

pub fn Details.first_paragraph_rows(self, columns: Size) -> Size {
  tui.wrap(@paragraphs.first_items(1), columns).size
}

pub fn Details.show(self, rows: Size) {
  ui.column(height: :fixed(rows), () => ui.styled_text(@paragraphs))
}

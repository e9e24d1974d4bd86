// The text below the list. It's gathered before it's drawn, so that it can be given the rows that
// it needs, and so that it's only ever cut at its end.
import extra/term_ui as ui
import extra/tui { Run, Style }

// The details get this many rows even if they need fewer, so that the list seldom changes its size.
const usual_rows = 8

pub type Details {
  paragraphs: List<Run> = [],
  reserved_rows: Size = usual_rows,
  kept_paragraphs: Size = 0,  // how many of the first are never cut
}

pub fn Details.new() -> Details { Details {} }

pub fn Details.add(edit self, take text: Text, style: Style = Style {}) {
  @paragraphs.push(Run { text: if @paragraphs.is_empty() { text } else { "\n{text}" }, style })
}

pub fn Details.add_heading(edit self, take text: Text) { @add(text, Style { bold: true }) }

pub fn Details.reserve_another_row(edit self) { @reserved_rows += 1 }

// What has been added so far is shown whole, even if that takes more than the room that's offered.
pub fn Details.keep_whole(edit self) { @kept_paragraphs = @paragraphs.size }

// `room` is how many rows the list can spare.
pub fn Details.show(self, columns: Size, room: Int) {
  wanted = max(tui.wrap(@paragraphs, columns).size, @reserved_rows)
  least = tui.wrap(@paragraphs[..@kept_paragraphs], columns).size
  ui.column(height: :fixed(max(min(wanted, room), least)), () => ui.styled_text(@paragraphs))
}

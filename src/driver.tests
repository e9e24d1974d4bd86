// Types at the interface with no terminal, for the tests of other modules.
import extra/term_ui as ui
import extra/tui { Frame }
import ./app { App }
import ./survey { Survey }
import ./view

pub data Driver { state: App, session: ui.Session }

pub fn Driver.new(take opened: Survey = Survey(), size: (Int, Int) = (80, 24)) -> Driver {
  Driver { state: App(opened), session: ui.Session.new(size) }
}

pub fn Driver.frame(edit self) -> Frame {
  @session.render((edit provider) => with ui.View = edit provider { view.show(edit @state) })
}

// Types the keys, and returns the text on the screen afterward.
pub fn Driver.press(edit self, keys: Str) -> Text {
  @session.send_keys(keys, uses_alt: false)
  @frame().text()
}

// The state of the interface, and what the user can do to it.
import ./grid { Direction, Square }
import ./sketch { Viewport }

// What moving the cursor does.
pub type Tool = pointer | road | eraser

pub data App {
  roads: Set<Square> = Set(),
  cursor: Square = Square { x: 0, y: 0 },
  tool: Tool = :pointer,
  viewport: Viewport = Viewport {},
}

pub fn App.move_cursor(edit self, direction: Direction, squares: Size) {
  for _ in 0..squares {
    @cursor = @cursor.step(direction) else return
    @use_tool()
  }
}

// Picks up a tool and uses it where the cursor is, or puts it down if it's already in hand.
pub fn App.toggle_tool(edit self, tool: Tool) {
  @tool = if @tool == tool { :pointer } else { tool }
  @use_tool()
}

fn App.use_tool(edit self) {
  match @tool {
    :pointer => {}
    :road => @roads.add(@cursor)
    :eraser => @roads.swap_remove(@cursor)
  }
}

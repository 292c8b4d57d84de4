// Prints in a task of its own, so that a paused terminal or a slow pipe can't hold up a crew.
import io
import tasks

pub shared port Display = Backlog { add, close, take_text }

pub type Backlog { text: Text = "", is_closed: Bool = false }

const changed = tasks.Notify.new()

pub fn Backlog.new() -> Backlog { Backlog {} }

fn Backlog.add(edit self, line: Str) {
  @text.add("{line}\n")
  changed.wake_all()
}

fn Backlog.close(edit self) {
  @is_closed = true
  changed.wake_all()
}

// Returns none if there's nothing to print yet, and "" if there never will be.
fn Backlog.take_text(edit self) -> Text? {
  if @text.is_empty() and not @is_closed { none } else { replace(edit @text, "") }
}

// Prints until the display is closed, and returns whether everything got out. The callout goes on
// even if it didn't, since people are waiting on it.
pub fn print_all() -> Bool {
  var is_complete = true
  while changed.wait_for_item(() => Display.take_text()) is :ok(text) and not text.is_empty() {
    io.write_stdout(text) catch _ { is_complete = false }
  }

  is_complete
}

// Output that's on its way to the terminal.
//
// A clap is timed when its key is read, and the event loop reads no keys while it waits for the
// terminal. So the loop only ever adds to a backlog, and another task does the waiting.
import screen_io { ScreenIo }
import tasks

pub type Unsent { text: Text = "", changed: tasks.Notify }

pub fn Unsent.new() -> Unsent { Unsent { changed: tasks.Notify.new() } }

fn Unsent.add(edit self, more: Str) {
  @text.add(more)
  @changed.wake_all()
}

fn Unsent.peek(self) -> Text { @text }

// More may have been added since `peek`, and that stays.
fn Unsent.mark_sent(edit self, size: Size) {
  @text = Text(@text[size..])
  @changed.wake_all()
}

fn Unsent.is_empty(self) -> Bool { @text.is_empty() }

fn Unsent.changes(self) -> tasks.Notify { @changed }

pub shared port Backlog = Unsent { add, peek, mark_sent, is_empty, changes }

// A screen whose output goes to the backlog.
pub data Deferred {}

pub Deferred is ScreenIo {
  forward size, palette, is_full_screen, hold, release, read, wait_for_resize

  fn draw(self, text: Str) -> ScreenIo.draw {
    Backlog.add(text)
    :done
  }

  fn write(self, text: Str) { Backlog.add(text) }

  // Nothing may be left to draw over the shell.
  fn suspend(self) -> ScreenIo.suspend {
    if Backlog.changes().wait_until(() => Backlog.is_empty()) {
      ScreenIo.suspend()
    } else {
      :unavailable
    }
  }
}

// Passes the backlog to the terminal while `f` runs, and whatever is left of it afterward.
pub fn send_during<R: Plain>(f: fn() -> R) -> R {
  result = tasks.cancel_when(f, send)
  ScreenIo.write(Backlog.peek())
  result
}

fn send() {
  while Backlog.changes().wait_until(() => not Backlog.is_empty()) {
    text = Backlog.peek()
    if ScreenIo.draw(text) is not :done { return }
    Backlog.mark_sent(text.size)
  }
}

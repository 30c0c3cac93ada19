// Types into the built program, PROGRAM, on a terminal of its own, and checks what it draws.
//
// Keep this to what only a real terminal and clock can show. Test whole screens with a ui.Session.
import exec
import io
import net
import settings
import tasks
import extra/tui

// Plays the program's output on `screen`, which is a terminal emulator, until that shows `text`.
fn wait_for(terminal: net.Conn, edit screen: tui.Pane, text: Str) {
  while not screen.frame(0).text().contains(text) {
    output = tasks.limit_waits(10s, () => terminal.next()) catch _ { none }
    _ = screen.push(output else panic("it didn't show {text}, but {screen.frame(0).text()}"))
  }
}

// The game gets a book of its own, so that yours makes no difference.
fn main() { io.with_temp_folder(folder => play("{folder}/book")) }

fn play(book: Path) {
  program = settings.path("PROGRAM") else panic("PROGRAM isn't set")
  options = exec.Start {
    input: :terminal,
    output: :terminal,
    rows: 24,
    columns: 80,
    input_permit: exec.any_input(),
  }

  :started(child) =
    exec.start("{program} --book {exec.any_argument(book)}", options) else panic("it didn't start")
  terminal = Exec.stream(child, :input) else panic("it has no terminal")
  var screen = tui.Pane.new(80, 24, 0)
  wait_for(terminal, edit screen, "GAIN ONE CLAP")

  // One clap and then silence ends the piece by the real clock.
  terminal.add("\r ".bytes)
  wait_for(terminal, edit screen, "Ada carried on without you.  1 clap to 4")
  wait_for(terminal, edit screen, "play with Bram")

  // For six seconds nothing is read, which fills the terminal's buffer. If the claps had to wait
  // for it, Ada would carry on without the player. src/main.tests checks their exact times.
  terminal.add("r ".bytes)
  for _ in 0..8 {
    _ = tasks.sleep(750ms)
    terminal.add(" ".bytes)
  }

  terminal.add("\x1b".bytes)
  wait_for(terminal, edit screen, "You stopped before lapping Ada.  9 claps")
  terminal.add("q".bytes)

  // Read to the end, since it can't end while the terminal's buffer is full.
  while tasks.limit_waits(10s, () => terminal.next()) is not none {}
  if not exec.wait_for_end(child) is :exited(0) { panic("it didn't end cleanly") }
}

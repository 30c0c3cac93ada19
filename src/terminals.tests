// A stand-in for a terminal that's slow to take output.
import sim
import extra/tui

// Times are in milliseconds since the test began. It takes nothing during `stall`.
pub shared type SlowTerminal {
  pub bytes_per_second: Int = 1_000_000_000,
  pub stall: (Int, Int) = (0, 0),
  // What it was sent, with the time at which it had taken each piece.
  pub taken: List<(Int, List<u8>)> = [],
}

fn SlowTerminal.accept(edit self, data: [u8]) {
  now = Sim.now()
  start = if @stall.0 <= now < @stall.1 { @stall.1 } else { now }
  end = start + data.size * 1000 / @bytes_per_second
  @taken.push((end, copy data))
  if end > now { Sim.delay(end - now) }
}

// As on a real terminal, `write` holds up the whole program, and `write_unbuffered` just its task.
pub SlowTerminal is Stdout {
  fn write(edit self, data: [u8]) { @accept(data) }

  fn flush(self) -> Stdout.flush { :done }

  fn write_unbuffered(edit self, data: [u8], _more_ms: Int) -> Stdout.write_unbuffered {
    @accept(data)
    :done
  }
}

// All that it took from one time until just before another.
pub fn SlowTerminal.output(self, from: Int, to: Int) -> List<u8> {
  @taken.filter(((at, _)) => from <= at < to).flat_map(((_, data)) => copy data)
}

pub fn SlowTerminal.bell_times(self) -> List<Int> {
  @taken.filter(((_, data)) => data.has(7)).map(((at, _)) => at)
}

pub fn SlowTerminal.screen_at(self, time: Int) -> Text {
  var pane = tui.Pane.new(80, 24, 0)
  _ = pane.push(@output(0, time))
  pane.frame(0).text()
}

// The state of the interface. There are no ports here, so the caller says what time it is, in
// milliseconds.
import ./partner { Habits, Partner }

const habits = Habits { period: 750, pull: 12, reach: 120, manner: :follows }

pub type App { pub readonly partner: Partner, pub readonly now: Int = 0 }

pub fn App.new() -> App { App { partner: Partner.new(habits, 0) } }

pub fn App.advance(edit self, now: Int) {
  @now = now
  while @partner.due <= now { @partner.clap() }
}

// The computer partner. Times and lengths are in milliseconds.

pub type Period = Int where 400 <= it <= 1000

pub type Partner {
  pub readonly period: Period,
  // When it last clapped.
  pub readonly last: Int,
}

// The partner's first clap is at `start`.
pub fn Partner.new(period: Period, start: Int) -> Partner { Partner { period, last: start } }

// When it will clap next.
pub fn Partner.due(self) -> Int { @last + @period }

pub fn Partner.clap(edit self) { @last = @due() }

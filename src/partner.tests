fn partner_who(manner: Manner) -> Partner {
  Partner.new(Habits { period: 600, pull: 30, reach: 150, manner }, 0)
}

// The lengths of the first three beats, when the partner hears these claps in the first.
fn beats_after(manner: Manner, claps: [Int], delay: Delay = 0) -> List<Int> {
  var partner = partner_who(manner), lengths = List<Int>()
  for at in claps {
    if partner.last <= at < partner.due {
      partner.hear(at, delay)
    } else {
      panic("{at} is in another beat")
    }
  }

  for _ in 0..3 {
    lengths.push(partner.due - partner.last)
    partner.clap()
  }

  lengths
}

test "left alone, a partner keeps its own pulse" {
  var partner = partner_who(each(Manner.all))
  for beat in 1..=10 {
    partner.clap()
    expect partner.last == 600 * beat
  }
}

test "a partner meets a close clap half way" {
  expect beats_after(:follows, [40]) == [620, 600, 600]
  expect beats_after(:follows, [560]) == [580, 600, 600]
  expect beats_after(:follows, [0]) == [600, 600, 600]
}

test "a clap tugs up to the edge of the partner's reach, and no further" {
  expect beats_after(:follows, [150]) == [630, 600, 600]
  expect beats_after(:follows, [151, 300, 449]) == [600, 600, 600]
  expect beats_after(:follows, [450]) == [570, 600, 600]
}

test "a flurry of claps moves a beat no further than the pull" {
  expect beats_after(:follows, [40, 50, 60, 70]) == [630, 600, 600]
  expect beats_after(:lingers, [460, 470, 480, 569]) == [570, 570, 600]
}

test "each manner answers in its own way" {
  expect beats_after(:hurries, [560]) == [580, 600, 600]
  expect beats_after(:hurries, [40]) == [600, 600, 600]
  expect beats_after(:waits, [560]) == [600, 600, 600]
  expect beats_after(:waits, [40]) == [620, 600, 600]
  expect beats_after(:lags, [560]) == [600, 580, 600]
  expect beats_after(:lingers, [40]) == [620, 620, 600]
}

test "a delay makes no difference to an answer that there's still time for" {
  expect beats_after(:follows, [40], delay: 250) == [620, 600, 600]
  expect beats_after(:follows, [560], delay: 19) == [580, 600, 600]
  expect beats_after(:lags, [560], delay: 250) == [600, 580, 600]
}

test "a partner doesn't clap before it has heard, and makes up the rest in its next beat" {
  expect beats_after(:follows, [560], delay: 20) == [581, 599, 600]
  expect beats_after(:follows, [560], delay: 30) == [591, 589, 600]
  expect beats_after(:follows, [560], delay: each(39, 40, 250)) == [600, 580, 600]
}

test "an answer that's put off is still limited by the pull" {
  expect beats_after(:follows, [450], delay: 130) == [581, 589, 600]
  expect beats_after(:follows, [450, 460], delay: 250) == [600, 570, 600]
  expect beats_after(:lingers, [580], delay: 100) == [600, 580, 600]
  expect beats_after(:lingers, [560], delay: 100) == [600, 570, 600]
}

test "left alone, a partner keeps its own pulse" {
  var partner = Partner.new(600, 1000)
  for beat in 1..=10 {
    partner.clap()
    expect partner.last == 1000 + 600 * beat
  }
}

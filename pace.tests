fn at(rate: Rate) -> Pace {
  Pace.new(Pacing { slowest: 1, first: rate, fastest: u32.max_value(), reply_ms: 200 })
}

test "the interval is rounded to the slow side" {
  expect at(1_400_000).interval() == 1ms and at(1_399_999).interval() == 1001us
  expect at(1).interval() == 1400s and at(u32.max_value()).interval() == 1us
}

test "a faster pace has larger rounds" {
  expect at(1).ask_limit() == 128
  expect at(1_400_000).ask_limit() == 1600
  expect at(u32.max_value()).ask_limit() == 11_200
}

test "a laptop may trail the class by half a round, or by 128 blocks" {
  expect at(1_400_000).max_lag() == 800 and at(1).max_lag() == 128
}

test "the pace goes up by a quarter, or down by a fifth once over 5% is lost" {
  var pace = at(1000)
  (heard, rate) = each((950, 1250), (949, 800))
  pace.adjust(heard)
  expect pace.rate == rate
}

// Returns the rates of rounds 20 to 39, on air that carries `capacity` and then loses a share.
fn settled_rates(first: Rate, capacity: Int, lost: Share) -> List<Rate> {
  var pace = Pace.new(Pacing { ..default_pacing(), first }), rates = List<Rate>()
  for _ in 0..40 {
    rates.push(pace.rate)
    pace.adjust((whole_share - lost) * min(capacity, pace.rate) / pace.rate)
  }

  copy rates[20..]
}

test "the pace settles near what the air can carry, whatever it loses besides" {
  capacity = each(100_000, 730_000, 2_000_000)
  rates = settled_rates(each(Rate(30_000), 3_000_000), capacity, each(Share(0), 100, 600))
  expect rates.all(rate => capacity * 55 / 100 < rate < capacity * 140 / 100)
  expect rates.sum(rate => min(capacity, rate)) / rates.size > capacity * 85 / 100
}

test "the pace stays at a limit, or within a step of it" {
  expect settled_rates(250_000, 9_000_000, 0).all(rate => rate == 3_000_000)
  expect settled_rates(250_000, 9_000_000, 300).all(rate => 2_400_000 <= rate <= 3_000_000)
  expect settled_rates(250_000, 9_000_000, 1000).all(rate => 30_000 <= rate <= 37_500)
}

// Each is how much of a round is heard at any rate, in turn. The first two keep time with the
// steps.
test "losses that come and go don't hold the pace down" {
  shares: List<Share> = each([980, 800], [980, 800, 800, 800], [980, 370, 750], [500, 980, 980])
  offset = each(0..4)
  var pace = at(250_000)
  for round in 0..24 { pace.adjust(shares[(round + offset) % shares.size]) }
  expect pace.rate > 3_000_000
}

test "a rate that's too fast is given up at once, but after three rounds the next time" {
  var pace = at(1000), rates = List<Rate>()
  for _ in 0..10 {
    pace.adjust(whole_share * 1000 / pace.rate)
    rates.push(pace.rate)
  }

  expect rates == [1250, 1000, 1250, 1250, 1250, 1000, 1250, 1250, 1250, 1000]
}

test "a rate that was given up in the oldest round that's kept is given up at once again" {
  var pace = at(1250), rates = List<Rate>()
  for _ in 0..7 {
    pace.adjust(whole_share * 1000 / pace.rate)
    rates.push(pace.rate)
  }

  expect rates == [1000, 1250, 1000, 1250, 1250, 1250, 1000]
}

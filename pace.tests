fn at(rate: Rate) -> Pace { Pace.new(Pacing { rate, reply_ms: 200 }) }

test "the interval is rounded to the slow side" {
  expect at(1_400_000).interval() == 1ms and at(1_399_999).interval() == 1001us
  expect at(1).interval() == 1400s and at(u32.max_value()).interval() == 1us
}

test "a faster pace has larger rounds" {
  expect at(1).ask_limit() == 128
  expect at(1_400_000).ask_limit() == 1600
  expect at(u32.max_value()).ask_limit() == 11_200
}

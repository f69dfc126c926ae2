test parse {
  "250us"       => 250
  "2.5ms"       => 2500
  "1.000001s"   => 1_000_001
  "0ms"         => 0
  "1e3us"       => 1000
  "1000000000s" => max_micros
}

test "a time needs a unit, and has to be whole microseconds within the range" {
  expect parse(each("", "5", "ms", "5m", "5ns", "-1ms", "0.5us", "1.0001ms")) is none
  expect parse(each("1000000000.000001s", "99999999999999999999s")) is none
}

test format {
  0      => "0ms"
  1      => "0.001ms"
  12_500 => "12.5ms"
  10_000 => "10ms"
}

test "a printed time loses nothing" (time: Micros) { expect parse(format(time)) == time }

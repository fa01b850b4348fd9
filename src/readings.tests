test "the median of four is the lower of the middle two" {
  expect median([116.3, 115.9, 116.0, 116.2]) == 116.0
  expect median([116.0, 116.0, 115.0, 115.0]) == 115.0
  expect median([116.3, 115.9, 999.0, 116.2]) == 116.2
  expect median([116.3, 115.9, -999.0, 116.2]) == 115.9
}

test "the median needs three entries" {
  expect median([116.3, none, 115.9, 116.2]) == 116.2
  expect median([116.3, none, none, 116.2]) is none
  expect median(no_readings) is none
}

test "the median matches sorting" (list: Readings) {
  sorted = list.filter_map(entry => entry).sorted()
  expect median(list) == if sorted.size >= 3 { sorted.get(1) } else { none }
}

test disagree {
  [110.0, 110.0, 0.0, 0.0], none         => true
  [126.0, 0.0, 116.0, 120.0], none       => false
  [126.1, 0.0, 116.0, 120.0], none       => true
  [100.0, 110.0, 120.0, 130.0], none     => true
  [110.0, 110.0, 110.0, 0.0], 0          => true
  [110.0, 110.0, 110.0, 0.0], 3          => false
  [-5.0, none, 5.0, 0.0], 1              => false
  [-999.9, 9999.9, 9999.9, -999.9], none => true
}

test "probes that fail alike go unnoticed" {
  expect not disagree([each(0.0, 110.0), 0.0, 0.0, 0.0], none)
}

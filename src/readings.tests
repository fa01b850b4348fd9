test "the median of four is the lower of the middle two" {
  expect median([116.3, 115.9, 116.0, 116.2]) == 116.0
  expect median([116.0, 116.0, 115.0, 115.0]) == 115.0
  expect median([116.3, 115.9, 999.0, 116.2]) == 116.2
  expect median([116.3, 115.9, -999.0, 116.2]) == 115.9
}

test "the median needs three entries" {
  expect median([116.3, none, 115.9, 116.2]) == 116.2
  expect median([116.3, none, none, 116.2]) is none
  expect median(no_readings) is none
}

test "the median matches sorting" (list: Readings) {
  sorted = list.filter_map(entry => entry).sorted()
  expect median(list) == if sorted.size >= 3 { sorted.get(1) } else { none }
}

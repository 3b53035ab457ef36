fn merges_of(values: Str) -> Merges {
  Merges.new(values.words().map(value => Merge.read(value) else panic("the value is valid")))
}

test "a merge reads back as it's written" (merge: Merge) { expect Merge.read("{merge}") == merge }

test "each code is written as in a tile" {
  (low, high) = (Int.min_value(), Int.max_value())
  expect Merge.read("13=3") == Merge { from: 13, to: 3 }
  expect Merge.read("+013=-02") == Merge { from: 13, to: -2 }
  expect Merge.read("{low}={high}") == Merge { from: low, to: high }

  code = each("", "-", "x", " 2", "2 ", "2.0", "2e1", "1_0", "1,2", "２", "9223372036854775808")
  expect Merge.read("{code}=5") is none and Merge.read("5={code}") is none
}

test "there has to be just one = between the codes" {
  expect Merge.read(each("", "13", "=", "13==3", "13=3=", "=13=3", "13=3=1", "13:3")) is none
}

test "several codes may have one TO, and a pair may be repeated" {
  merges = merges_of("42=41 13=0 43=41 13=0")
  expect [41, 42, 43, 13, 0, 7].map(code => merges.unit_of(code)) == [41, 41, 41, 0, 0, 7]
}

test "a FROM can't have two TOs" {
  expect merges_of("13=3 5=6 013=1") fails Clash.two_targets(13, 3, 1)
}

test "a code can't be both a FROM and a TO, in either order" {
  expect merges_of(each("2=2", "02=+2", "3=2 2=1", "2=1 3=2", "1=2 2=1")) fails Clash.from_and_to(2)
}

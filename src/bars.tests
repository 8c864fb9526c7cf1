import ./fixtures { day, sample_of_rows }

fn sample_of(lengths: Str) -> Sample {
  sample_of_rows(lengths.words().map(length => "{day(0)},{length}\n").join(""))
}

test "a fish on an edge goes in the upper bar" {
  expect count(sample_of("19.49 19.5 20 20 20.49 20.5").tallies, 1)
    == Map.of_pairs([(19, 1), (20, 4), (21, 1)])
}

test "the automatic width suits the lengths and the ruler" {
  expect automatic_width([sample_of("10.1 48.3")], :cm, 40) == 1
  expect automatic_width([sample_of("10.1 22.3")], :cm, 20) == 0.5
  expect automatic_width([sample_of("101 483")], :mm, 400) == 10
  expect automatic_width([sample_of("4 9")], :inch, 16) == 1
  expect automatic_width([sample_of("4.25 9")], :inch, 16) == 0.5
  expect automatic_width([sample_of("0.01")], :cm, 0.01) == 0.01
  expect automatic_width([sample_of("0.01 100000")], :cm, 40) == 2000
}

test "the bars of small fish stay thick enough to read under a distant market length" {
  expect automatic_width([sample_of("5.1 9.3")], :cm, 40) == 1
}

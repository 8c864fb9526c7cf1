test "a tight net holds everything" { expect Mesh.tight.holds(each(0.01, 20.0)) == 1.0 }

test "a leaky net holds what its two lengths say, and a few more that are swept up" {
  net = leaky(20, none)
  for (length, part) in [(1.0, 0.02), (18.0, 0.265), (20.0, 0.51), (22.0, 0.755), (60.0, 1.0)] {
    expect (net.holds(length) - part).abs() < 0.0001
  }
}

test "the part of a group that's held is the sum over its lengths" {
  net = leaky(20, 3)
  mean = each(12.0, 19.0, 26.0)
  var held = 0.0
  for slice in -600..600 {
    z = F64(slice) / 100.0
    held += (part_below(z + 0.005) - part_below(z - 0.005)) * net.holds(mean + 2.0 * z)
  }

  expect (net.holds_of_group(mean, 2.0) - held).abs() < 0.0001
}

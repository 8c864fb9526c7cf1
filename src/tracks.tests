import ./ponds { monthly_track, sighting }

test "a group may fall by the allowance, and no further" {
  track = monthly_track([20])
  expect track.may_add(sighting(30, 19))
  expect not track.may_add(sighting(30, 18.99))
}

test "small falls can't add up" {
  expect not monthly_track([20, 19.5, 19.1]).may_add(sighting(90, 18.8))
}

test "a sighting has to come later" {
  expect not monthly_track([20, 22]).may_add(sighting(each(0, 30), 24))
}

test "growth is measured over the last hundred days" {
  expect monthly_track([20]).monthly_growth() is none
  expect monthly_track([20, 22.5]).monthly_growth() == 2.5
  expect monthly_track([5, 12, 20, 21, 22, 23]).monthly_growth() == 1
  expect monthly_track([20, 19.5]).monthly_growth() == -0.5
}

test "after a long break, growth is measured across it" {
  var track = monthly_track([10, 14])
  track.add(sighting(330, 24))
  expect track.monthly_growth() == 1
}

test "a sighting of few fish barely moves the rate" {
  var track = monthly_track([20, 22, 24])
  track.add(sighting(90, 29, caught: 1.0))
  expect track.monthly_growth() is some(growth) and 2 < growth < 2.05
}

import ./network { Deaf }

test "a device that's wanted twice is asked once" with Network = Deaf {} {
  var tester = Tester.new()
  tester.ask([2])
  expect tester.not_yet_asked([1, 2, 1, 0, 3], max_frames: 3) == [1, 0]
}

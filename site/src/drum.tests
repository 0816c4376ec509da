test "a swap trades two frames and leaves the rest" {
  var load = Load.alphabetical()
  load.swap(1, 6)
  expect load.letters() == "AGCDEFBH"
  expect load.slot_of(:b) == 6
  load.swap(3, 3)
  expect load.letters() == "AGCDEFBH"
}

test "no run of swaps loses or repeats a frame" (swaps: List<(Slot, Slot)>) {
  var load = Load.alphabetical()
  for (first, second) in swaps { load.swap(first, second) }
  expect load.letters().bytes.sorted() == "ABCDEFGH".bytes
}

expect opposite(0) == 4 and opposite(3) == 7 and opposite(5) == 1

expect Load.alphabetical().linked().letters() == "ABCDFGHE"

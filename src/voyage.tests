test "each captain starts with five letters in hand and two in the barrel" (seed: u64) {
  captain = each(Captain.all)
  seen = Voyage.new(seed).outlook(captain)
  expect seen.letters.size == 28 and seen.letters_in(:barrel).size == 8
  expect seen.letters_in(:hand).map(((_, letter)) => letter.writer) == List.filled(5, captain)
  expect seen.left_by(captain).size == 2
}

test "a seed always deals the same voyage, and another seed deals another" {
  expect Voyage.new(1).letters == Voyage.new(1).letters
  expect Voyage.new(1).routes == Voyage.new(1).routes
  expect Voyage.new(1).letters != Voyage.new(2).letters
  expect Voyage.new(1).routes != Voyage.new(2).routes
}

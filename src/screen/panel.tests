import ../samples { letter_by, seeing }

test "there's room for the last week, both marks, three digits and the longest cargo" {
  letters = List.filled(17, some(letter_by(:ada, :diary, :lima, :destination(:cruz))))
    + List.filled(3, some(letter_by(:ada, :diary, :acapulco, :hold(:cruz))))
  var frame = Frame.new((80, 24))
  draw_captains(edit frame, Outlook { ..seeing(letters), turns_taken: 47 })
  expect frame.text().lines()[1..6].map(line => "{line[left..]}") == [
    "─ Week 12 of 12 standing before wagers",
    "  You    0d",
    " *Ada  100d",
    "  Bo     0d",
    ">*Cruz 100d Acapulco Acapulco Acapulco",
  ]
}

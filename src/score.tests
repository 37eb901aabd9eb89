import ./samples { letter_by, seeing }
import ./wager { SeenWager }

test "a delivery pays its writer and its carrier" {
  seen = seeing([
    letter_by(:ada, :diary, :lima, :destination(:you)),
    none,
    letter_by(:you, :note, :lima, :destination(:bo)),
  ])
  expect earnings(seen, :you) == Earnings { as_writer: 2, as_carrier: 5 }
  expect Captain.all.map(captain => earnings(seen, captain).total()) == [7, 5, 2, 0]
  expect winners(seen) == [:you]
}

test "a letter pays nothing until it's delivered" {
  seen = seeing([letter_by(:you, :diary, :lima, each(:hand, :barrel, :hold(:ada)))])
  expect earnings(seen, each(Captain.all)).total() == 0
}

test "captains who tie share the win" {
  expect winners(seeing([letter_by(:ada, :bill, :lima, :destination(:cruz))])) == [:ada, :cruz]
  expect winners(seeing([])).size == 4
}

test "captains who tie are ranked in the order of their turns" {
  expect ranking(seeing([letter_by(:cruz, :bill, :lima, :destination(:ada))]))
    == [:ada, :cruz, :you, :bo]
}

test "wagers count toward the ranking and the winners" {
  seen = Outlook {
    ..seeing([letter_by(:cruz, :bill, :lima, :destination(:ada))]),
    wagers: [
      SeenWager { maker: :you, rival: :ada, week: 1, port: :lima, payout: -2 },
      SeenWager { maker: :bo, rival: :ada, week: 9, port: :tahiti, payout: 4 },
    ],
  }

  expect ranking(seen) == [:bo, :ada, :cruz, :you] and winners(seen) == [:bo]
}

fn standings(seen: Outlook) -> List<Int> { Captain.all.map(captain => standing(seen, captain)) }

test "a letter counts toward two standings once it's picked up, and no more once it's landed" {
  expect standings(seeing([letter_by(:you, :diary, :lima, each(:hand, :barrel)), none]))
    == [0, 0, 0, 0]
  expect standings(seeing([
    letter_by(:you, :diary, :lima, each(:hold(:bo), :destination(:bo))),
    none,
  ])) == [5, 0, 5, 0]
}

test "the front runners have the highest standing, whoever has landed the most" {
  (landed, held) =
    (letter_by(:you, :note, :lima, :destination(:ada)), letter_by(:bo, :diary, :lima, :hold(:cruz)))
  expect front_runners(seeing([landed, held])) == [:bo, :cruz]
  expect front_runners(seeing([landed, held, letter_by(:ada, :note, :lima, :hold(:bo))])) == [:bo]
}

test "nobody is in front while all four are level" {
  expect front_runners(seeing([])).is_empty()
  expect front_runners(seeing([
    letter_by(:you, :bill, :lima, :destination(:ada)),
    letter_by(:bo, :bill, :lima, :hold(:cruz)),
  ])).is_empty()
}

test "a settled wager counts toward a standing, which may be negative" {
  lost = SeenWager { maker: :you, rival: :ada, week: 1, port: :lima, payout: -2 }
  seen = Outlook { ..seeing([]), wagers: [lost] }
  expect standings(seen) == [-2, 0, 0, 0] and front_runners(seen) == [:ada, :bo, :cruz]
}

// When a computer captain wagers, and on what.
import ./chart { Port }
import ./guess { count_ending_at, count_fitting }
import ./mail { Captain }
import ./outlook { Outlook }
import ./rules

// A captain wagers on a chance of at least 1 in this many. The player decides for themselves.
table longest_odds(captain: Captain) -> Int? {
  :you  => none
  :ada  => 3
  :bo   => 2
  :cruz => 1
}

// The captain may wager on `rival`, and is as sure of `port` as README.md says that it has to be.
spec fn is_sure_enough(seen: Outlook, rival: Captain, port: Port) -> Bool {
  wake = seen.wakes[Int(rival)]
  (ending, fitting) = (count_ending_at(wake, port), count_fitting(wake))
  rules.wager_refusal(seen, rival) is none and match seen.captain {
    :you => false
    :ada => 3 * ending >= fitting
    :bo => 2 * ending >= fitting
    :cruz => ending == fitting
  }
}

// Returns the rival and the port of the captain's next wager, or none if it's ready to move.
pub fn next_wager(seen: Outlook) -> (Captain, Port)? uses nothing {
  // It names the likeliest port, and only when that's likely enough.
  claim if result is some((rival, port)) {
    wake = seen.wakes[Int(rival)]
    is_sure_enough(seen, rival, port)
      and port == guess.likeliest_home(wake).port
      and every other: Port { count_ending_at(wake, other) <= count_ending_at(wake, port) }
  }

  // It passes up no such wager, and makes them in seating order.
  claim every rival: Captain {
    every port: Port {
      if is_sure_enough(seen, rival, port) {
        result is some((first, _)) and Int(first) <= Int(rival)
      }
    }
  }

  odds = try longest_odds(seen.captain)
  for rival in Captain.all {
    if rules.wager_refusal(seen, rival) is not none { continue }
    home = guess.likeliest_home(seen.wake(rival))
    if home.routes * odds >= home.out_of { return (rival, home.port) }
  }

  none
}

// Pickups and sailings are the only evidence. Letters, the captain's own route and other captains'
// wagers make no difference.
pub proof fn only_wakes_are_evidence(a: Outlook, b: Outlook) {
  require a.captain == b.captain and a.wakes == b.wakes and a.turns_taken == b.turns_taken
  require every rival: Captain { a.has_wagered_on(rival) == b.has_wagered_on(rival) }

  claim next_wager(a) == next_wager(b)
}

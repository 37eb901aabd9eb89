// Wagers on where a rival's route ends.
import ./chart { Port }
import ./mail { Captain }
import ./outlook { Week }

// In pence. A right wager wins the prize less its week, and a wrong one costs the forfeit.
pub const prize = 13
pub const forfeit = 2

pub fn winnings(week: Week) -> Int { prize - week }

// In `week`, `maker` named `port` as `rival`'s home.
pub data Wager { maker: Captain, rival: Captain, week: Week, port: Port }

// What one captain knows of a wager.
pub data SeenWager {
  maker: Captain,
  rival: Captain,
  week: Week,
  // Only its maker sees this until the voyage ends.
  port: Port? = none,
  // The pence that it won, or a negative number if it lost. Nobody knows until the voyage ends.
  payout: Int? = none,
}

pub fn Wager.sealed(self, viewer: Captain) -> SeenWager {
  port = if viewer == @maker { some(@port) } else { none }
  SeenWager { maker: @maker, rival: @rival, week: @week, port }
}

// `home` is where the rival's route really ends.
pub fn Wager.settled(self, home: Port) -> SeenWager {
  payout = if @port == home { winnings(@week) } else { -forfeit }
  SeenWager { maker: @maker, rival: @rival, week: @week, port: @port, payout }
}

// Wagers on where a rival's route ends.
import ./chart { Port }
import ./mail { Captain }
import ./outlook { Week }

// In `week`, `maker` named `port` as `rival`'s home.
pub data Wager { maker: Captain, rival: Captain, week: Week, port: Port }

// What one captain knows of a wager.
pub data SeenWager {
  maker: Captain,
  rival: Captain,
  week: Week,
  // Only its maker sees this until the voyage ends.
  port: Port? = none,
}

pub fn Wager.sealed(self, viewer: Captain) -> SeenWager {
  port = if viewer == @maker { some(@port) } else { none }
  SeenWager { maker: @maker, rival: @rival, week: @week, port }
}

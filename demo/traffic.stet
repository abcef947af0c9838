// A mobile carrier's simulated traffic. Times are in milliseconds, keys are towers, and values are
// the bytes of a packet.
import heavykeys { Reading }
import random

pub const minute = 60_000
pub const stadium = 0

pub data Network { towers: Int, packets_per_minute: Size }

// Returns what one gateway sees in one minute, when the stadium has that much of the traffic.
pub fn Network.packets(
  self,
  gateway: Int,
  minute_number: Size,
  stadium_percent: Int,
) -> List<Reading> {
  var rng = random.stream(gateway, minute_number)
  List.filled_by(@packets_per_minute, index => Reading {
    time: minute_number * minute + index * minute / @packets_per_minute,
    key: if rng.below(100) < stadium_percent { stadium } else { rng.below(@towers) },
    value: rng.between(40, 1500),
  })
}

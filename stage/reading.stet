// What a caller gives to a sender.
import ./batch { Entry }

pub type Time = Int where it >= 0

pub data Reading { time: Time, key: Int, value: Int }

// What's left of these readings once their window is known.
pub spec fn as_entries(readings: [Reading]) -> [Entry] {
  readings.map(reading => Entry { key: reading.key, value: reading.value })
}

pub spec fn are_within(readings: [Reading], start: Int, length: Int) -> Bool {
  every reading in readings { start <= reading.time < start + length }
}

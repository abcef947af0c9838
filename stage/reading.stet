// What a caller gives to a sender.

pub type Time = Int where it >= 0

pub data Reading { time: Time, key: Int, value: Int }

// The values that describe a desk and a show.

// Channels are numbered from 1.
pub type Channel = u32 where it >= 1

// A level in percent.
pub type Level = u8 where it <= 100

// One level for the channels from `first` to `last`, both included.
pub data Setting { first: Channel, last: Channel, level: Level } where first <= last

// Which level a channel gets when one cue gives it several.
pub type Overlap = highest | latest

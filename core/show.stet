// The values that describe a desk and a show.

// Channels are numbered from 1.
pub type Channel = u32 where it >= 1

// The channels from `first` to `last`, both included.
pub data Range { first: Channel, last: Channel } where first <= last

pub spec fn Range.has(self, channel: Channel) -> Bool { @first <= channel <= @last }

// A level in percent.
pub type Level = u8 where it <= 100

// One level for the channels from `first` to `last`, both included.
pub data Setting { first: Channel, last: Channel, level: Level } where first <= last

pub fn Setting.range(self) -> Range { Range { first: @first, last: @last } }

// Which level a channel gets when one cue gives it several.
pub type Overlap = highest | latest

// What a desk does with a channel that a cue doesn't mention. It goes dark on one that stores
// `scenes`, and keeps its level on one that stores `changes`.
pub type Storage = scenes | changes

// A desk's profile. Its channels are numbered from 1 to `channels`.
pub data Desk { storage: Storage, overlap: Overlap, channels: Channel }

pub type CueNumber = Decimal(3)
pub type Seconds = Decimal(3)

// How long rising and falling lamps take to reach their levels.
pub data Fade { up: Seconds, down: Seconds }

// All of a cue but its levels. With no fade, a desk uses its own default. The label may be empty.
pub data Heading { number: CueNumber, fade: Fade?, label: Text }

// A cue as a desk stores it, with its settings in the order that they were written. Those of a cue
// that's read are Commands, which may name groups.
pub data Cue<S: Owned = Setting> { heading: Heading, settings: List<S> }

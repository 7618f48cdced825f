// The desks of demo/desks.txt, and the shows beside it. These names mean the same in every test.

import ../core/show { Desk }

pub const touring = Desk { storage: :changes, overlap: :latest, channels: 24 }
pub const house = Desk { storage: :scenes, overlap: :highest, channels: 24 }
pub const studio = Desk { storage: :changes, overlap: :highest, channels: 12 }
pub const arena = Desk { storage: :changes, overlap: :latest, channels: 600 }

// The studio's kind of desk, with as many channels as the house.
pub const large_studio = Desk { ..studio, channels: 24 }

pub const tour_show: Str = embed "../demo/tour.cues"
pub const wide_show: Str = embed "../demo/wide.cues"

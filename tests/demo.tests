// The desks of demo/desks.txt, and the shows beside it.

import ../core/show { Desk }

pub const touring = Desk { storage: :changes, overlap: :latest, channels: 24 }
pub const house = Desk { storage: :scenes, overlap: :highest, channels: 24 }
pub const studio = Desk { storage: :changes, overlap: :highest, channels: 12 }
pub const arena = Desk { storage: :changes, overlap: :latest, channels: 600 }

pub const tour_show: Str = embed "../demo/tour.cues"

// Puts a scene into the target desk's channel numbers.

import ./command { Range }
import ./link { Link }

pub data Patch { links: List<Link>, cuts: List<Range> }

// Names for the colors that the map and the sidebar use, from a terminal's 256.
import extra/tui { Color }

pub const black = Color.numbered(16)
pub const charcoal = Color.numbered(236)
pub const gray = Color.numbered(243)
pub const light_gray = Color.numbered(252)
pub const white = Color.numbered(231)

pub const darkest_red = Color.numbered(52)
pub const darker_red = Color.numbered(88)
pub const dark_red = Color.numbered(124)
pub const red = Color.numbered(196)
pub const orange = Color.numbered(202)

pub const gold = Color.numbered(220)
pub const yellow = Color.numbered(226)
pub const straw = Color.numbered(185)

pub const yellow_green = Color.numbered(149)
pub const green = Color.numbered(46)
pub const dark_green = Color.numbered(22)
pub const sea_green = Color.numbered(42)
pub const aquamarine = Color.numbered(79)

pub const cyan = Color.numbered(51)
pub const sky_blue = Color.numbered(117)
pub const blue = Color.numbered(26)
pub const slate_blue = Color.numbered(61)
pub const purple = Color.numbered(129)

// How much a town and a line can hold.
//
// The claims about adding a link or a line write their limits out as numbers, on purpose. If they
// used these constants, a slip here would change the code and its claim alike, and still prove.

// These keep the map quick to draw.
pub const max_places = 40
pub const max_links = 160
pub const max_lines = 12
pub const max_ink = 3000
pub const sheet_edge = 3000

// These are for each line. Its wait and its riding are in minutes.
pub const max_stops = 15
pub const max_wait = 60
pub const max_riding = 999

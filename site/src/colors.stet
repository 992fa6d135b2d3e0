// The look has six hues, numbered from 1, and timeline.css has a lane for each.
const hue_count = 6

// A child has the same color on every screen, which goes by their place in the household's list.
pub fn child_hue(position: Int) -> Int { position % hue_count + 1 }

// For a match that the household only drives to. It takes a sixth child to have this one too.
pub const childless_hue = hue_count

// A sheet's own words, which are printed in the can's circle.

pub const max_clue_size = 48

// It's kept as it was typed, and is empty if the sheet has none.
pub type Clue = Text where it.char_count() <= max_clue_size

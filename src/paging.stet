// How many items a caller may ask for at once.

pub type PlaylistsPerPage = Int where 1 <= it <= 200

// This is for the history's changes and the report's conflicts.
pub type EventsPerPage = Int where 1 <= it <= 1_000

// Keeps account of the work that a search may do. Effort is counted and not timed, so the same
// input always gets the same answer.

// This is about a second of searching.
pub const full_effort = 500_000_000

// When many changes to a week may be tried, each gets only a short search at first.
pub const short_search = full_effort / 250
pub const medium_search = full_effort / 16

// For choosing the meetings to skip, or the deadlines to move. The time includes the one or two
// full searches that come first.
pub const about_ten_seconds = 16 * full_effort

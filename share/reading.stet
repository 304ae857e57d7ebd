// How much of a conversation is read at once. Any member can make one as long as they like, so no
// request may go through the whole of it.

// The most entries that a screen shows. With the longest messages, that's 8 MB.
pub const max_lines = 500

// Unread messages are counted up to this many.
pub const max_unread = 99

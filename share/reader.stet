// The page shows this in place of the reader's own name, so the server lets nobody take it.
pub const reader_name = "You"

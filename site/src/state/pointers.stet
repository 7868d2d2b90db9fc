// The keys drag things as a pointer with this id, which no real one has.
pub const keyboard = -1

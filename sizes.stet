// How many bytes a message may have.

// The most bytes in a message, counting its checksum.
pub type MessageLimit = u16 where it >= 256

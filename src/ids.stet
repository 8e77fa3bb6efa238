import codec

// The store's own ids begin with a counter, from which a reader could tell how many private
// questions there are, and when each was asked.
pub fn random_id() -> Text { codec.hex(Random.bytes(16)) }

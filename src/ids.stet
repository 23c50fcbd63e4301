import codec

// The store's own ids begin with a counter, whose gaps would show what other clients are doing.
pub fn random() -> Text { codec.hex(Random.bytes(16)) }

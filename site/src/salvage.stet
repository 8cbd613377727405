// Reads as much as it can of a damaged save.
import json
import ./reader { Reader }

// Returns none if nothing can be read.
pub fn salvage(text: Str) -> Reader? { json.try_decode<Reader>(text) }

// Reading the saved text, which may have been damaged.
import json
import ./progress { Progress }

// What can be read of the text.
pub fn salvage(text: Str) -> Progress { json.try_decode<Progress>(text) else Progress {} }

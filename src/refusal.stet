// Why the input can't be used, in words for the analyst.
pub data Refusal { reason: Text }

// Which posts a request takes out of the search's hands.

// A required post never closes, and an unavailable one never opens. Either list may have repeats.
pub data Limits { required: List<Int> = [], unavailable: List<Int> = [] }

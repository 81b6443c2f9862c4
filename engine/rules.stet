// What a request asks of a search, apart from where it starts and how many posts it opens.

import ./lateness { Lateness }

// A required post never closes, and an unavailable one never opens. Either list may have repeats.
pub data Rules { late: Lateness, required: List<Int> = [], unavailable: List<Int> = [] }

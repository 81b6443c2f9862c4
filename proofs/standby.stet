// The lemmas that standby.stet and proved.stet use. No caller needs them.

part of standby

proof fn a_search_is_staffed(region: Region, search: Search, options: Options) {
  require search.is_ready(region.matrix, options.rules())
  claim region.is_staffed(search.posts(), search.posts().size, options)
}

internal proof fn plan_is_unique(input: Input, start: [Int], options: Options, a: Plan, b: Plan) {
  require a.is_reached_from(start, input, options), b.is_reached_from(start, input, options)
  claim a == b

  descent.descent_is_unique(input, options.rules(), start, a.steps, a.posts, b.steps, b.posts)
}

// A table that stops early has the same plans as one that goes on.
internal proof fn tables_agree(
  input: Input,
  fewest: Int,
  options: Options,
  short: [Plan],
  long: [Plan],
) {
  require is_table(short, input, fewest, options),
    is_table(long, input, fewest, options),
    short.size <= long.size
  claim every at in 0..short.size { short[at] == long[at] }

  prove every at in 0..short.size { short[at] == long[at] } by {
    start = table_start(input, fewest, options, short.get(at - 1)?.posts)
    plan_is_unique(input, start, options, short[at], long[at])
  }
}

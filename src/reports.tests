test "merging a report again adds nothing" (last: Report, partial: Report) {
  merged = merge(last, partial)
  expect merge(merged, partial) == merged
}

fn run(start_ms: Ms, end_ms: Ms, origin_clip_id: Int, origin_start_ms: Ms) -> Run {
  Run { start_ms, end_ms, origin_clip_id, origin_start_ms }
}

fn excerpt(source: Lineage, start_ms: Ms, end_ms: Ms) -> Cut {
  runs = source.runs.filter(each_run => each_run.start_ms < end_ms and each_run.end_ms > start_ms)
  :excerpt(Footage { span: Span { start_ms, end_ms }, runs })
}

test "original material is its own origin, wherever it sits in the track" {
  first = trace_track(1, [:original(1000)])
  second = trace_track(2, [excerpt(first, 200, 500), :original(100)])
  expect first.runs == [run(0, 1000, 1, 0)]
  expect second.runs == [run(0, 300, 1, 200), run(300, 400, 2, 300)]
}

test "an excerpt of a remix is trimmed at both ends, and keeps each origin" {
  first = trace_track(1, [:original(1000)])
  second = trace_track(2, [excerpt(first, 200, 500), :original(100), excerpt(first, 0, 50)])
  third = trace_track(3, [excerpt(second, 299, 401)])
  expect third.runs == [run(0, 1, 1, 499), run(1, 101, 2, 300), run(101, 102, 1, 0)]
}

test "a cut that removes nothing leaves one run, but a loop or a skip doesn't" {
  first = trace_track(1, [:original(400), :original(600)])
  (start_ms, run_count) = each((100, 1), (0, 2), (101, 2))
  remix = trace_track(2, [excerpt(first, 0, 100), excerpt(first, start_ms, 200)])
  expect first.runs.size == 1
  expect remix.runs.size == run_count
}

test "the last millisecond of the longest clip can be traced" {
  first = trace_track(1, [:original(max_clip_ms)])
  second =
    trace_track(2, [:original(max_clip_ms - 1), excerpt(first, max_clip_ms - 1, max_clip_ms)])
  expect second.runs[1] == run(max_clip_ms - 1, max_clip_ms, 1, max_clip_ms - 1)
}

import ./clock { at }
import ./helpers { call_at, known_at }

test "a briefing leaves out later news and later calls" {
  calls = [call_at(12, 10, :keep_street, :cedar)]
  (before, then) = (known_at(:hose, at(12, 9)), known_at(:hose, at(12, 10)))
  expect known_at(:hose, at(12, 9), calls) == before and before.news.size == 7
  expect known_at(:hose, at(12, 10), calls).calls == calls and then.news.size == 8
}

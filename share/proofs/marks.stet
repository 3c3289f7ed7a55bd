// Why a search that matches each term as early as it can finds the shortest run.
part of marks

// Where the run ends if each term is matched as early as it can be.
spec fn eager_end(text: [Term], run: [Term], done: Int, at: Int) -> Int? {
  decreases text.size - at
  claim if result is some(end) { completes(text, run, done, at, end) }

  if done == run.size and 0 <= at <= text.size { return at }
  if not (0 <= done < run.size and 0 <= at < text.size) { return none }
  if run[done].matches(text[at]) and eager_end(text, run, done + 1, at + 1) is some(end) {
    return end
  }

  if run[done].may_skip(text[at]) { eager_end(text, run, done, at + 1) } else { none }
}

proof fn eager_end_is_shortest(text: [Term], run: [Term], first: Int) {
  require run.size > 0 and 0 <= first < text.size
  claim if run[0].matches(text[first]) and eager_end(text, run, 1, first + 1) is some(end) {
    is_shortest_run(text, run, first, end)
  } else {
    every end in first + 1..=text.size { not is_run(text, run, first, end) }
  }

  prove every end in first..=text.size {
    if is_run(text, run, first, end) {
      eager_end(text, run, 1, first + 1) is some(eager) and eager <= end
    }
  } by {
    eager_end_misses_none(text, run, 1, first + 1, end)
    eager_end_stays_ahead(text, run, 1, 1, first + 1, end)
  }
}

proof fn eager_end_misses_none(text: [Term], run: [Term], done: Int, at: Int, end: Int) {
  require at >= 0 and completes(text, run, done, at, end)
  decreases text.size - at
  claim eager_end(text, run, done, at) is not none

  if done == run.size { return }
  if run[done].matches(text[at]) and completes(text, run, done + 1, at + 1, end) {
    eager_end_misses_none(text, run, done + 1, at + 1, end)
  } else {
    eager_end_misses_none(text, run, done, at + 1, end)
  }
}

// The eager search has matched `ahead` terms, and another has matched `done`. The other can draw
// level, but can never pass it.
proof fn eager_end_stays_ahead(
  text: [Term],
  run: [Term],
  ahead: Int,
  done: Int,
  at: Int,
  end: Int,
) {
  require done <= ahead and completes(text, run, done, at, end)
  decreases text.size - at
  claim if eager_end(text, run, ahead, at) is some(eager) { eager <= end }

  if ahead == run.size or eager_end(text, run, ahead, at) is none { return }
  is_eager_match =
    run[ahead].matches(text[at]) and eager_end(text, run, ahead + 1, at + 1) is not none
  next = if is_eager_match { ahead + 1 } else { ahead }
  if run[done].matches(text[at]) and completes(text, run, done + 1, at + 1, end) {
    eager_end_misses_none(text, run, done + 1, at + 1, end)
    eager_end_stays_ahead(text, run, next, done + 1, at + 1, end)
  } else {
    eager_end_stays_ahead(text, run, next, done, at + 1, end)
  }
}

import ./model

fn check_against_model(seed: Int) -> Verdict {
  given = model.tiny_week(seed)
  var budget = Budget(100_000)
  verdict = plan(given, edit budget)
  expect (verdict is :planned(_)) == model.has_plan(given)
  if verdict is :impossible(stretches) {
    expect not stretches.is_empty()
    for i, stretch in stretches {
      expect stretch.free == model.free_minutes(given, stretch.span.start, stretch.span.end)
      expect stretch.required() > stretch.free
      for demand in stretch.demands {
        expect given.tasks[demand.task].done + demand.work == given.tasks[demand.task].estimate
      }

      if i > 0 { expect stretches[i - 1].span.end <= stretch.span.start }
    }
  }

  verdict
}

test "a tiny week is planned exactly when trying everything finds a plan" (seed: u16) {
  _ = check_against_model(seed)
}

test "the tiny weeks reach every verdict" {
  set_time_limit(120s)
  verdicts = List.filled_by(3000, seed => check_against_model(seed))
  expect verdicts.count(verdict => verdict is :planned(_)) > 500
  expect verdicts.count(verdict => verdict is :impossible(_)) > 500
  expect verdicts.count(verdict => verdict is :fragmented(_)) > 20
  expect verdicts.count(verdict => verdict is :not_found(_)) > 20
}

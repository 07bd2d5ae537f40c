import ./samples { monday, request_for }

// How many days after today the first task is moved to, with a year to move in.
fn days_moved(task_lines: [Text], edit budget: Budget) -> Int? {
  request = request_for(task_lines, "hours mon-sun 09:00-10:00", 365, warm_up: 0)
  move_alone(request, edit budget).map(dues => (dues[0] - monday) / 1440 - 1)
}

test "an overdue task moves alone only if it may, and if no other is overdue" {
  var budget = Budget(full_effort)
  expect days_moved(["a | 3h | due 2027-01-10 | latest 2027-01-13"], edit budget) == 2
  expect days_moved(["a | 3h | due 2027-01-10 | latest 2027-01-12"], edit budget) is none
  expect days_moved(["a | 1h | due 2027-01-10 | firm"], edit budget) is none
  expect days_moved(["a | 1m | due 2027-01-10", "b | 1m | due 2027-01-10"], edit budget) is none
}

test "a distant day is found with too little effort to try each before it" {
  var budget = Budget(3_000_000)
  expect days_moved(["a | 300h | due 2027-01-08"], edit budget) == 299 and budget.is_used_up()
}

test "no effort goes on an overdue task, if the others are impossible without it" {
  var budget = Budget(full_effort)
  expect days_moved(["a | 1m | due 2027-01-08", "b | 2h | due 2027-01-11"], edit budget) is none
  expect budget.spent < 100_000
}

test "the first day with a plan is reached, whichever others have one" (has_plan: List<Bool>) {
  var end = has_plan.size, failed = Set<Int>()
  while next_try(failed, end, end < has_plan.size) is some(day) {
    if has_plan[day] { end = day } else { failed.add(day) }
  }

  expect end == (has_plan.find(true) else has_plan.size)
}

test "it strides no more than a year past the days that it has tried" {
  expect next_try(Set.of([9999]), 3_000_000, false) == 10_365
}

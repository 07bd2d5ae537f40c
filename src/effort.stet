// Keeps account of the work that a search may do. Effort is counted and not timed, so the same
// input always gets the same answer.

// This is about a second of searching.
pub const full_effort = 500_000_000

// When many changes to a week may be tried, each gets only a short search at first.
pub const short_search = full_effort / 250
pub const medium_search = full_effort / 16

// For choosing the meetings to skip, or the deadlines to move. The time includes the one or two
// full searches that come first.
pub const about_ten_seconds = 16 * full_effort

// The effort that some work was given, and how much it has used. Work only stops between its steps,
// so it may spend a little more than the total.
pub type Budget { pub readonly total: Int, pub readonly spent: Int }

pub fn Budget.new(total: Int) -> Budget { Budget { total, spent: 0 } }

pub fn Budget.left(self) -> Int { @total - @spent }

pub fn Budget.is_used_up(self) -> Bool { @spent >= @total }

pub fn Budget.spend(edit self, amount: Int) { @spent += amount }

// Gives the work a budget of its own, and is charged what that spends. It gets the whole `amount`
// even if less is left, so that its outcome doesn't depend on the work that came before.
pub fn Budget.lend<T>(edit self, amount: Int, work: fn(edit Budget) -> T) -> T {
  var loan = Budget(amount)
  outcome = work(edit loan)
  @spend(loan.spent)
  outcome
}

test "a loan is made in full, and only what's spent of it is charged" {
  var budget = Budget(10)
  budget.lend(8, (edit loan) => loan.spend(3))
  expect budget.left() == 7 and not budget.is_used_up()
  budget.lend(8, (edit loan) => loan.spend(loan.left()))
  expect budget.left() == -1 and budget.is_used_up()
}

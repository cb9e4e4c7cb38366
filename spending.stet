// Keeps a survey within its budget.

part of multiframe

// What has been charged so far. A draw is charged as soon as it's made.
pub fn Survey.spent(self) -> Int {
  claim result == @ledger.rows.sum(row => if row.status is :repeat(_) { 0 } else { row.cost })

  @ledger.spent
}

// This is negative only if `reopen` has taken back a refund that was spent, or cut from the budget.
pub fn Survey.remaining(self) -> Int {
  claim result + @ledger.spent == @budget

  @budget - @spent()
}

// Replaces the budget with this whole amount. A cut can't go below what has been spent.
pub fn Survey.set_budget(edit self, amount: Int) fails Problem {
  claim if succeeds {
    @budget() == amount and @remaining() == amount - old @spent()
  }

  claim identical(self, Survey { ..old self, budget: @budget })

  // The same budget or a higher one is accepted even if it leaves a debt.
  claim succeeds == (amount >= 0 and (amount >= old @budget or amount >= old @spent()))

  budget = money(amount)
  least = min(@budget, @spent())
  if budget < least { fail :budget_too_small(least) }
  @budget = budget
}

fn Survey.check_affordable(self, amount: Int) fails Problem {
  if amount > @remaining() { fail :over_budget(amount, @remaining()) }
}

fn money(amount: Int) -> Money fails Problem { Money.of(amount) else fail :negative_amount(amount) }

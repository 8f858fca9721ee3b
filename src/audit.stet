// Adds up what a payroll's blocks came to, and checks that it balances.
import ./blocks { Balance, Outcome }
import ./doubts { Doubtful }
import ./mapping { Mapping }
import ./records { adds_up, is_line_start, records_between }
import ./refusals { BadPayroll, WantedLines }
import ./rules
import ./totals { Totals }

// What the payroll has come to so far.
pub type Progress {
  wanted: WantedLines,
  line_count: Size = 0,
  passed_over: Size = 0,
  balance: Balance = Balance {},
  has_refusals: Bool = false,
}

pub spec fn Progress.has_read(self, mapping: Mapping, payroll: [u8], end: Int) -> Bool {
  taken = records_between(payroll, 0, end)
  end <= payroll.size
    and is_line_start(payroll, end)
    and (@has_refusals
      or (adds_up(mapping, taken, Totals {}, @balance.before)
        and rules.are_followed(mapping, taken)))
}

pub fn Progress.new(mapping: Mapping) -> Progress { Progress { wanted: WantedLines.new(mapping) } }

// The plain code looks at each line that was refused, since it can say what's wrong.
pub fn Progress.add(edit self, mapping: Mapping, take outcome: Outcome) {
  claim if succeeds {
    @has_refusals == (old @has_refusals or not outcome.refusals.is_empty())
      and @balance.before.workers == old @balance.before.workers + outcome.balance.before.workers
      and @balance.before.wages == old @balance.before.wages + outcome.balance.before.wages
  }

  outcome.refusals.sort_by(refusal => refusal.index)
  for refusal in outcome.refusals {
    @wanted.add(mapping, refusal.record, @line_count + refusal.index + 1)
  }

  if not outcome.refusals.is_empty() { @has_refusals = true }
  @line_count += outcome.line_count
  @passed_over += outcome.passed_over
  @balance.before = @balance.before.plus(outcome.balance.before)
  @balance.after = @balance.after.plus(outcome.balance.after)
}

pub fn unbalanced() -> BadPayroll {
  BadPayroll { message: "the converted payroll doesn't balance, which is a bug in this command" }
}

// Audits a payroll of `size` bytes. A record that was dropped or repeated on its way in would
// change both sides of the balance alike, so the workers also have to account for that size.
pub fn Progress.finish(self, mapping: Mapping, size: Size) -> Balance {
  claim if succeeds {
    result == @balance and result.before == result.after and not @has_refusals
  }

  claim if succeeds {
    result.after.workers > 0 and result.after.workers * mapping.source_width + @passed_over == size
  }

  found = @wanted.doubts(mapping)
  if not found.is_empty() { fail Doubtful { doubts: found } }
  if @has_refusals or @balance.before != @balance.after { fail unbalanced() }
  if @balance.before.workers * mapping.source_width + @passed_over != size { fail unbalanced() }
  if @balance.before.workers == 0 { fail BadPayroll { message: "it has no records" } }
  @balance
}

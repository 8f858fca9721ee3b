import ./samples { good }
import ./shuffles

test "the audit catches a record that was dropped or repeated, and a wage that changed" {
  (mapping, message) = (samples.bank(), unbalanced().message)
  var outcome = Outcome {}, output = List<u8>(), progress = Progress.new(mapping)
  outcome.convert(mapping, shuffles.compile(mapping), good.repeat(5), true, edit output)
  progress.add(mapping, outcome)
  expect progress.finish(mapping, 5 * good.size).after == Totals { workers: 5, wages: 25 }
  expect progress.finish(mapping, each(4, 6) * good.size) fails BadPayroll { message }

  progress.balance.after.wages += 1
  expect progress.finish(mapping, 5 * good.size) fails BadPayroll { message }
}

import file_details
import server/scenarios {
  check_all_or_nothing, check_concurrent, read_file, run_command, write_file,
}
import sim
import system { FakeDisk }
import ./frames { Frame }
import ./keeping
import ./payroll
import ./samples
import ./saving { save_as_out }

fn tiny(size: Size) -> Division {
  Division { size, cores: 2, share_size: 30, read_size: 64, sync_size: 40, looks: 1 }
}

fn records(count: Size) -> Text {
  List.filled_by(count, index => "Li      123456L100000{index}\n").join("")
}

fn lines(count: Size) -> Text {
  List.filled_by(count, index => "PAY00123456/  0.0{index} Li     \n").join("")
}

// Those lines in the sample's frame.
fn framed(count: Size) -> Text {
  cents = count * (count - 1) / 2
  "H0{count}\n{lines(count)}T{(count + 2).zero_pad(2)}00.{cents.zero_pad(2)}\n"
}

// Like the command, but it shares out even a small payroll.
fn small_main() -> u8 {
  [from] = Env.args() else panic("the tests name one payroll")
  file = io.open("{from}") catch _ { return 1 }
  _ = save_as_out(samples.bank(), samples.frame(), "{from}", tiny(file.size())) catch _ { return 1 }
  0
}

fn with_tool(scene: fn()) {
  scenarios.run(small_main, autostart: false, files: [("out", "last week")], () => {
    write_file("payroll", records(4))
    scene()
  })
}

test "whatever fails, the cores leave the old file or the whole new one" with scenarios {
  with_tool(() => {
    check_all_or_nothing("payroll")
    expect run_command("payroll").exit_code == 0
    expect read_file("out") == framed(4)
  })
}

test "two conversions on several cores act as if one ran after the other" with scenarios {
  with_tool(() => {
    write_file("other", records(2))
    check_concurrent("payroll", "other")
  })
}

test "the shares stay in order, however the cores take turns"
    with Fs, Disk, FileInfo, FileControl = FakeDisk.new() {
  io.save("payroll", records(9))
  io.save("out", "last week")
  var is_saved = true
  simulate(() => {
    _ = save_as_out(
      samples.bank(),
      samples.frame(),
      "payroll",
      tiny(records(9).size),
    ) catch io.Error(_) {
      is_saved = false
    }
  })

  Disk.restart(Sim.below(9))
  saved = io.read_text("out")
  expect saved == framed(9) or (not is_saved and saved == "last week")
}

test "after a power cut, the cores leave the old file whole in OUT, or kept with its permissions"
    with Fs, Disk, FileInfo, FileControl = FakeDisk.new() {
  io.save("payroll", records(4))
  io.save("out", "last week")
  io.save("sent", "last year")
  file_details.chmod("out", 0o600)
  changes = each(0..=30)
  Disk.power_loss_after = changes
  var is_saved = true
  {
    var input = payroll.open("payroll")
    (draft, _) =
      saving.write_draft(samples.bank(), samples.frame(), edit input, tiny(records(4).size), "out")
    draft.publish(_ => keeping.copy_to(io.open("out"), "sent", () => {}))
  } catch io.Error(_) {
    is_saved = false
  }

  expect changes > 0 or not is_saved
  expect changes < 30 or is_saved  // So no change was left out.

  Disk.restart(each(0..10))
  (out, sent) = (io.read_text("out"), io.read_text("sent"))
  expect (out, sent) == (framed(4), "last week")
    or (not is_saved and out == "last week" and sent is "last week" | "last year")
  if sent == "last week" { expect file_details.metadata("sent", true)?.mode == 0o600 }
}

test "the cores take just the size that they're given, and refuse a file that's shorter"
    with Fs, Disk, FileInfo, FileControl = FakeDisk.new() {
  io.save("payroll", records(5))
  expect save_as_out(samples.bank(), Frame {}, "payroll", tiny(records(6).size)) fails io.Error {
    reason: :busy,
    ..,
  }

  expect io.list_names(".") == ["payroll"]

  expect save_as_out(samples.bank(), Frame {}, "payroll", tiny(records(4).size)).after.workers == 4
  expect io.read_text("out") == lines(4)
}

test "the audit catches a file that isn't the size of its workers' lines"
    with Fs, Disk, FileInfo, FileControl = FakeDisk.new() {
  io.save("payroll", records(4))
  io.save("draft", lines(5))
  expect convert(
    samples.bank(),
    io.open("payroll"),
    tiny(records(4).size),
    io.open_to_write("draft"),
    each(0, 4),
  ) fails BadPayroll {
    message: "the converted payroll doesn't balance, which is a bug in this command",
  }
}

test "a share that's added twice or out of turn is refused" {
  mapping = samples.bank()
  var ledger = Ledger { progress: Progress.new(mapping), share_count: 3, sync_size: 99 }
  expect ledger.add(mapping, 0, Outcome {}, 27) == 0
  expect ledger.add(mapping, each(0, 2), Outcome {}, 54) fails BadPayroll { .. }
  expect ledger.add(mapping, 1, Outcome {}, 54) == 27
}

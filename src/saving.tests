import sim
import system { FakeDisk }
import ./control
import ./frames { TooNarrow }
import ./mapping { LineEnding }
import ./model
import ./payroll { plainly_converted }
import ./refusals { BadPayroll }
import ./samples { good }

with Fs, Disk, FileInfo, FileControl = FakeDisk.new()

// Saves as the command does, but lets a test say how even a small payroll is shared out.
pub fn save_as_out(mapping: Mapping, frame: Frame, from: Path, division: Division?) -> Balance {
  var input = payroll.open(from)
  (draft, balance) = write_draft(mapping, frame, edit input, division, "out")
  draft.publish(_ => {})
  balance
}

// Saves a payroll over last week's output, on one core or on several.
fn saved(mapping: Mapping, frame: Frame, records: Str, cores: Size) -> Text {
  io.save("payroll", records)
  io.save("out", "last week")
  division = Division {
    size: records.size,
    cores,
    share_size: 200,
    read_size: 99,
    sync_size: 100,
    looks: 2,
  }

  _ = save_as_out(mapping, frame, "payroll", if cores == 1 { none } else { division })
  io.read_text("out")
}

test "a frame goes around the same lines, and has their count and total, in any office" (
  count: u8,
) {
  office = model.any_office()
  var mapping = samples.mapping_of(office)
  mapping.ending = sim.one_of(LineEnding.all)
  workers = List.filled_by(1 + Int(count) % 30, _ => office.any_account_holder(true))
  records = workers.map(worker => office.source_record(worker)).join(sim.one_of(["\n", "\r\n\n"]))

  (headers, trailers) = (Sim.below(3), 1 + Sim.below(2))
  text = `{count 2}/{lines 3 spaces}/{total 20}` + "\n"
  file = "trailer T{text}".repeat(trailers) + "header HDR{text}".repeat(headers)
  frame = control.parse(file, mapping.wage().field.decimals).with_values([])

  lines = "{headers + workers.size + trailers}".pad_start(3)
  wages = workers.sum(worker => office.wage_of(worker))
  numbers = "{workers.size.zero_pad(2)}/{lines}/{wages.zero_pad(20)}{mapping.ending.bytes}"
  expect saved(mapping, frame, records, sim.one_of([1, 3]))
    == "HDR{numbers}".repeat(headers)
      + plainly_converted(mapping, records)
      + "T{numbers}".repeat(trailers)
}

test "a slot that's too narrow saves nothing, and a bad payroll is reported ahead of it" {
  (mapping, frame, cores) = (samples.bank(), samples.frame(), each(1, 3))
  expect saved(mapping, frame, good.repeat(97), cores).ends_with("\nT9904.85\n")
  expect saved(mapping, frame, good.repeat(100) + "Li\n", cores) fails BadPayroll { .. }

  (workers, slot) = each((98, `{lines 2}`), (100, `{count 2}`))
  expect saved(mapping, frame, good.repeat(workers), cores) fails TooNarrow { slot, number: "100" }
  expect io.read_text("out") == "last week"
  expect io.list_names(".") == ["out", "payroll"]
}

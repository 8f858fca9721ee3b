// The layout, the mappings and the frame that several modules' tests share.
import ./control
import ./examples
import ./frames { Frame }
import ./layout { Layout }
import ./learn
import ./mapping { Mapping }
import ./model { Office }
import ./moves { Move }

pub const fields = "name 8 text\naccount 6 account\nline 2 code\nnet 6 wage 2\n"

pub const good = "Li      123456L1000005\n"  // A record of those fields.

pub fn source() -> Layout { layout.parse(fields) }

pub fn bank() -> Mapping {
  [name, account, _, net] = source().fields else panic("there are four fields")
  Mapping {
    source_width: 22,
    template: copy "PAY00______/______ _____  ".bytes,
    moves: [
      Move { field: account, at: 5, width: 6, padding: :zeros_before },
      Move { field: net, at: 12, width: 6, padding: :spaces_before, point: :period },
      Move { field: name, at: 19, width: 5, padding: :spaces_after, is_cut: true },
    ],
  }
}

pub fn frame() -> Frame {
  control.parse(`header H{count 2}` + "\n" + `trailer T{lines 2}{total 5 .}`, 2).with_values([])
}

// What's learned from the contents of a fields file and an examples file.
pub fn learned(fields_file: Str, examples_file: Str) -> Mapping {
  parsed = layout.parse(fields_file)
  learn.learn(parsed, examples.parse(parsed, examples_file))
}

// What's learned from a made-up office's long example and short one.
pub fn mapping_of(office: Office) -> Mapping {
  learned(office.fields_file(), office.examples_file(office.telling_workers()))
}

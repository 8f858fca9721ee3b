// The files that a run reads, which it must never overwrite.
import cli
import io

pub data Inputs { fields: cli.File, examples: cli.File, payroll: cli.File, control: cli.File? }

// Whether `path` leads to one of them, by any name or link.
pub fn Inputs.has(self, path: Path) -> Bool {
  io.is_same_file(@fields.path(), path)
    or io.is_same_file(@examples.path(), path)
    or io.is_same_file(@payroll.path(), path)
    or (@control is some(file) and io.is_same_file(file.path(), path))
}

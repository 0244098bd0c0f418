// Keeps a plan from reading a pipe or standard input twice. The second reader would find it empty,
// and take that for a network that loses nothing.
import cli
import io
import ./input { BadInput }
import ./options { PlanOptions }

// This opens none of the files, since a named pipe would wait for a writer.
pub fn refuse_repeats(options: PlanOptions) {
  var files = copy options.records
  if options.mission.loss_file is some(file) { files.push(file) }

  if files.filter(file => is_stdin(file)) is [_, second, ..] {
    fail named_twice(second, "standard input")
  }

  var pipes = Set<(Int, Int)>()
  for file in files {
    pipe = pipe_identity(file) else continue
    if not pipes.add(pipe) { fail named_twice(file, "this pipe") }
  }
}

// Returns the device and the inode, which are the same by any name, or none if it isn't a pipe.
fn pipe_identity(file: cli.FileOrDash) -> (Int, Int)? {
  // A name that can't be looked up can't be opened either, and is refused when it's read.
  found = io.stat(file.path() else "/dev/stdin") catch _ { return none }
  if found is some(stat) and stat.kind == :pipe { (stat.device, stat.inode) } else { none }
}

fn is_stdin(file: cli.FileOrDash) -> Bool { file.text() is "-" | "/dev/stdin" | "/dev/fd/0" }

fn named_twice(file: cli.FileOrDash, what: Str) -> BadInput {
  BadInput { message: "{file.text()}: {what} is named twice, among --record and --loss-file" }
}

// Reads the owner's plan from the slip's folder.
import io
import ./plan { BadLine, Plan }

// What to tell the cashier of a plan that can't be used.
pub data Refusal { message: LogLine }

// A folder without the file has an empty plan.
pub fn load(folder: Path) -> Plan {
  path: Path = "{folder}/change-plan.txt"
  read_plan(path) catch e {
    fail Refusal {
      message: match e {
        BadLine(bad) => "line {bad.number} of {path.display()} {bad.problem.message}"
        io.Error(reason) => "the plan can't be read: {reason}"
      },
    }
  }
}

fn read_plan(path: Path) -> Plan {
  // A link that leads nowhere exists, so it isn't mistaken for having no plan.
  if not io.exists(path) { return Plan {} }

  // Reading a named pipe could wait forever.
  if io.stat(path) is some(found) and found.kind is not :file | :folder {
    fail io.error(path, :not_file)
  }

  // A byte that isn't UTF-8 is in no name, so its line is refused like any other wrong one.
  Plan.read(io.read(path).utf8_lossy())
}

// Looks at and changes files as another program would, even in the middle of a command.
import file_details
import io
import sim
import unix
import server/scenarios { CommandResult, main_host, run_command, wait }

// Acts as another program on the machine.
pub fn as_other_program<T>(act: fn() -> T fails io.Error) -> T {
  main_host().run_function(() => act() catch e { panic("{e}") })
}

pub fn metadata(path: Path) -> unix.Metadata {
  as_other_program(() => file_details.metadata(path, follow: true)) else panic("it's missing")
}

pub fn point_link(link: Path, target: Path) {
  as_other_program(() => {
    io.remove(link)
    file_details.make_symlink(target, link)
  })
}

// More file operations than any compile in these tests makes.
pub const most_operations = 80

// Runs a command, and `meanwhile` just before its nth file operation, if it makes that many.
pub fn run_interrupted(arguments: Str, n: Int, meanwhile: concurrent fn()) -> CommandResult {
  wait(1s)  // So that a write changes a file's time.
  (result, other) =
    sim.pause_at_file_operation(n, 1m, () => run_command(arguments), _ => meanwhile())
  if n == most_operations { expect other is none }  // So no operation was left out.
  result
}

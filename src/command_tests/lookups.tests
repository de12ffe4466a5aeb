// A lookup's arguments, and what it refuses. src/lookup.tests tries its answers.
import server/scenarios { run_command, write_file }
import ./helpers/town { contents_of, failure, with_town }

// A leading `--` sends the same operands through std/cli.
test "a plain lookup's shortcut reads the arguments as std/cli does" with scenarios {
  operands = each(
    "cells 30 30",
    "cells +30 030",
    "cells -10 60",
    "cells -0 50",
    "cells 3e1 30",
    "cells 30 x",
    "cells 30 -2305843009213693953",
    "gone 30 30",
    "- 30 30",
    "help 30 30",
    "=x 30 30",
  )
  with_town(() => {
    expect run_command("lookup {operands}") == run_command("lookup -- {operands}")
    expect run_command("lookup --help 30 30").stdout.contains("usage")
  })
}

test "a lookup that can't be answered prints no restaurant" with scenarios {
  with_town(() => {
    file = contents_of("cells")
    write_file("short", file[..file.size - 1])
    expect run_command("lookup short 30 30")
      == failure(1, "short: the file is damaged or incomplete")
    expect run_command("lookup zones 30 30") == failure(1, "zones: this isn't a zone cell file")
    expect run_command("lookup gone 30 30") == failure(2, "gone: no such file or folder")
    expect run_command("lookup cells 30 2305843009213693952").exit_code == 2
  })
}

// These tests run the real main on a simulated machine. Those here are about its arguments, files
// and streams. Those in cases/ give it whole inputs, with a file for each group of rules.
import server/scenarios { CommandResult, run_command, start_command, write_file }

const sample_script: [u8] = embed "../sample/game.d.ts"
const sample_engine: [u8] = embed "../sample/engine.h"
const sample_table: [u8] = embed "../sample/conversions.txt"
const sample_report: [u8] = embed "../sample/report.txt"
const operands = "game.d.ts engine.h conversions.txt"

fn with_files(declarations: [u8], listing: [u8], rows: [u8], scene: fn()) {
  scenarios.run(main, autostart: false, () => {
    write_file("game.d.ts", declarations)
    write_file("engine.h", listing)
    write_file("conversions.txt", rows)
    scene()
  })
}

fn with_sample(scene: fn()) {
  with_files(sample_script, sample_engine, sample_table, scene)
}

// Runs the command once, on files with these contents.
pub fn run_on(declarations: Str, listing: Str, rows: Str, options: Str = "") -> CommandResult {
  var ending = CommandResult {}
  with_files(declarations, listing, rows, () => { ending = run_command("{operands} {options}") })
  ending
}

pub fn refused(message: Str) -> CommandResult {
  CommandResult { exit_code: 2, stderr: "bindcheck: {message}\n" }
}

test "the sample gives its report" with scenarios {
  with_sample(() => {
    expect run_command(operands)
      == CommandResult { exit_code: 1, stdout: sample_report.utf8_lossy() }
  })
}

test "prefixes come off engine names, and a clean run exits with 0" with scenarios {
  with_files(`class Pawn { jump(): void; }`, `class APawn { void K2_Jump(); };`, "", () => {
    expect run_command(operands).exit_code == 1
    expect run_command("{operands} --prefix A --prefix K2_").exit_code == 0

    write_file("engine.h", `class UPawn {}; class APawn {};`)
    expect run_command("{operands} --prefix A --prefix U")
      == refused("the script class Pawn could be APawn or UPawn")
  })
}

test "files from Windows are read" with scenarios {
  declarations = "\u{feff}// é\r\nfunction f(a: number): void;\r\n"
  listing = "\u{feff}void F(int);\r\n"
  expect run_on(declarations, listing, "\u{feff}number -> int 1\r\n\r\n").exit_code == 0
}

test "the report is the same however any file ends its lines" with scenarios {
  (name, text) = each(
    ("game.d.ts", sample_script),
    ("engine.h", sample_engine),
    ("conversions.txt", sample_table),
  )
  ending = each("", " // a comment") + each("\n", "\r\n", "\r")
  with_sample(() => {
    write_file(name, text.replace("\n", ending))
    expect run_command(operands)
      == CommandResult { exit_code: 1, stdout: sample_report.utf8_lossy() }
  })
}

test "a comment ends at a lone carriage return" with scenarios {
  listing = "void F(); // a comment\rvoid G();\n"
  expect run_on("function f(): void;", listing, "").stdout.contains("engine.h:2  G()")
}

test "a bad input is named, and there's no report" with scenarios {
  with_sample(() => {
    write_file("conversions.txt", "\na -> b")
    expect run_command(operands)
      == refused("conversions.txt:2:7: expected a cost from 0 to 9223372036854775807")
    write_file("engine.h", "void F()")
    expect run_command(operands) == refused("engine.h:1:9: expected `;`")
    write_file("game.d.ts", "class")
    expect run_command(operands) == refused("game.d.ts:1:6: expected a name")
    expect run_command("x y z") == refused(`"x": no such file or folder`)
    expect run_command("game.d.ts").exit_code == 2
    expect run_command("--help").stdout.contains("usage")
  })
}

test "a reader that goes away ends the tool with 141" with scenarios {
  with_sample(() => {
    process = start_command(operands)
    process.close_output()
    expect process.wait_for_exit(1m) == 141
  })
}

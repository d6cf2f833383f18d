// bindcheck SCRIPT ENGINE CONVERSIONS [--prefix TEXT]...
import cli
import io
import printf
import scan
import system
import ./analysis
import ./calls
import ./conversions
import ./engine
import ./names { Habits }
import ./report { Report }
import ./script

// Checks handwritten script declarations against a game engine's functions.
data Options {
  script_file: cli.File,  // the script declarations
  engine_file: cli.File,  // the listing of the engine's functions
  table_file: cli.File,   // the table of allowed conversions
  prefixes: List<Text>,   // a prefix of engine names that scripts leave off, such as K2_
}

Options is cli.Cli {
  script_file as "SCRIPT"
  engine_file as "ENGINE"
  table_file as "CONVERSIONS"
  prefixes as "--prefix TEXT"
}

data BadInput { message: Text }

fn shown(file: cli.File) -> Text { printf.replace_control_chars(file.text()) }

fn load<T: Owned>(file: cli.File, parse: fn(Str) -> T fails scan.ParseError) -> T {
  text = io.read_text(file.path()) catch e { fail BadInput { message: "{e}" } }
  parse(text.trim_prefix("\u{feff}").replace("\r\n", "\n").replace("\r", "\n")) catch e {
    fail BadInput { message: "{shown(file)}:{e.line}:{e.column}: {e.message}" }
  }
}

fn check(options: Options) -> Report {
  claim if succeeds {
    any analysis.analyze(declared, listing, listed, habits) returned found {
      (any script.parse(_) returned parsed { identical(parsed, declared) })
        and (any engine.parse(_) returned parsed { identical(parsed, listing) })
        and (any conversions.parse(_) returned parsed { identical(parsed, listed) })
        and habits.prefixes == options.prefixes
        and result.is_clean == report.is_all_well(found)
        and any Report.of(source, _, _) returned made {
          identical(source, found) and made == result
        }
    }
  }

  declared = load(options.script_file, script.parse)
  listing = load(options.engine_file, engine.parse)
  listed = load(options.table_file, conversions.parse)
  found = analysis.analyze(declared, listing, listed, Habits {
    prefixes: options.prefixes,
  }) catch e {
    message = match e {
      names.UnclearClass(class) =>
        "the script class {class.name} could be {class.matches.join(" or ")}"
      analysis.TooManyCalls(declaration) => "{shown(options.script_file)}:{declaration.line}: "
        + "{declaration.name} has more than {calls.most_allowed.with_commas()} calls"
    }

    fail BadInput { message }
  }

  Report.of(found, shown(options.script_file), shown(options.engine_file))
}

fn main() -> u8 {
  claim cli.read failed _ or check called

  // Unless the output is lost, it's the report, and the exit code says whether that's clean.
  claim every check(_) returned checked {
    if io.with_stdout failed _ {
      result == 3
    } else {
      io.printed() == checked.text.bytes and result == if checked.is_clean { 0 } else { 1 }
    }
  }

  claim if check failed _ { result == 2 and io.printed() == [] }

  options = cli.read<Options>("bindcheck") catch e { return cli.report(e) }
  checked = check(options) catch e {
    return io.report(2, "bindcheck: {system.unquoted_line(e.message)}")
  }

  io.with_stdout(print => print(checked.text)) catch e {
    return io.report(3, "bindcheck: the output is incomplete: {e}")
  }

  if checked.is_clean { 0 } else { 1 }
}

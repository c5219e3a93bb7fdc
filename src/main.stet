// The command line. It leaves a game's files and a conversion's to game_files.stet, and the
// analysis itself works on bytes in memory.
import cli
import file_details
import io
import system
import ./analysis
import ./assembler
import ./game_files { Game, Outputs, read_data, save_and_report, save_converted }
import ./hints
import ./machine
import ./placement
import ./swaps_file

// Infers a game's record layouts from its code, and converts its data to the opposite byte order.
data Options { command: Command }

type Command =
  | infer(code: cli.File, data: cli.File, Infer)      // print the layouts and the doubtful places
  | convert(code: cli.File, data: cli.File, Convert)  // print them, and write the converted data
  // convert data, or convert it back, by saved layouts
  | apply(layouts: cli.File, data: cli.File, Apply)
  | assemble(source: cli.File, Assemble)  // build a game's code and data from text

data Infer {
  hints: cli.File?,   // a file of hints that settle doubts
  report: cli.File?,  // where to write the report, and print only a summary
}

data Convert {
  out: cli.File,       // where to write the converted data
  layouts: cli.File?,  // where to save the layouts, for apply
  hints: cli.File?,    // a file of hints that settle doubts
  report: cli.File?,   // where to write the report, and print only a summary
}

data Apply {
  out: cli.File,  // where to write the converted data
}

data Assemble {
  code: cli.File,  // where to write the code
  data: cli.File,  // where to write the data
}

Options is cli.Cli { command as "COMMAND" }
Infer is cli.Cli { hints as "--hints FILE", report as "--report FILE" }

Convert is cli.Cli {
  out as "-o --out", layouts as "--save-layouts", hints as "--hints FILE", report as "--report FILE"
}

Apply is cli.Cli { out as "-o --out" }
Assemble is cli.Cli

type Failure = damaged(Text) | overwrites(Text)

fn main() -> u8 {
  options = cli.read<Options>("relayout") catch e { return cli.report(e) }
  run(options.command) catch e {
    return match e {
      Failure(:damaged(message)) => complain(1, message)
      Failure(:overwrites(message)) => complain(2, message)
      io.Error(error) => complain(2, "{error.unquoted()}")
    }
  }

  0
}

fn complain(exit_code: u8, message: Str) -> u8 {
  io.report(exit_code, "relayout: {system.unquoted_line(message)}")
}

fn run(command: Command) {
  match command {
    :infer(code, data, options) => {
      check_apart([code, data, options.hints], [options.report])
      Game { inferred, data: original } = read_game(code, data, options.hints)
      found = analysis.analyze(inferred, original)
      file = options.report else return io.write_stdout(found.report())
      io.save(file.path(), found.report())
      io.write_stdout(found.summary())
    }
    :convert(code, data, options) => {
      check_apart([code, data, options.hints], [options.out, options.layouts, options.report])
      Game { inferred, data: original } = read_game(code, data, options.hints)
      outputs = Outputs {
        data: options.out.path(),
        layouts: options.layouts?.path(),
        report: options.report?.path(),
      }

      io.write_stdout(save_and_report(placement.place(inferred, original), original, outputs))
    }
    :apply(layouts, data, options) => {
      check_apart([layouts, data], [options.out])
      original = read_data(data.path())
      swaps = swaps_file.decode(
        io.read(layouts.path()),
        original.size,
      ) catch swaps_file.Mistake(mistake) {
        fail Failure.damaged("{mistake}")
      }

      save_converted(swaps, original, options.out.path())
    }
    :assemble(source, options) => {
      check_apart([source], [options.code, options.data])
      game = assembler.assemble(io.read_text(source.path())) catch assembler.Mistake(mistake) {
        fail Failure.damaged("{mistake}")
      }

      io.save(options.code.path(), game.code)
      io.save(options.data.path(), game.data)
    }
  }
}

// No output may be an input, or another output. A save follows a link even if it leads to nothing
// yet, so each output's is resolved first.
fn check_apart(inputs: [cli.File?], outputs: [cli.File?]) {
  var others = inputs.filter_map(input => input?.path())
  for output in outputs {
    path = file_details.resolve_link((output else continue).path())
    for other in others { check_differ(path, other) }

    others.push(path)
  }
}

fn check_differ(output: Path, other: Path) {
  // Only is_within can tell that two names are the same when the file doesn't exist yet.
  if io.is_same_file(output, other) or io.is_within(output, other) {
    fail Failure.overwrites("an output would overwrite another of the command's files")
  }
}

fn read_game(code: cli.File, data: cli.File, hints_file: cli.File?) -> Game {
  game_files.read_game(code.path(), data.path(), hints_file?.path()) catch e {
    match e {
      machine.Damaged(damage) => fail Failure.damaged("{damage}")
      hints.Mistake(mistake) => fail Failure.damaged("{mistake}")
      io.Error(error) => fail error
    }
  }
}

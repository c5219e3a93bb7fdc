// The command line and the files. Everything else works on bytes in memory.
import cli
import io
import system
import ./analysis { Analysis }
import ./assembler
import ./machine
import ./swaps_file

// Infers a game's record layouts from its code, and converts its data to the opposite byte order.
data Options { command: Command }

type Command =
  | infer(code: cli.File, data: cli.File)             // print the layouts and the doubtful places
  | convert(code: cli.File, data: cli.File, Convert)  // print them, and write the converted data
  // convert data, or convert it back, by saved layouts
  | apply(layouts: cli.File, data: cli.File, Apply)
  | assemble(source: cli.File, Assemble)  // build a game's code and data from text

data Convert {
  out: cli.File,       // where to write the converted data
  layouts: cli.File?,  // where to save the layouts, for apply
}

data Apply {
  out: cli.File,  // where to write the converted data
}

data Assemble {
  code: cli.File,  // where to write the code
  data: cli.File,  // where to write the data
}

Options is cli.Cli { command as "COMMAND" }
Convert is cli.Cli { out as "-o --out", layouts as "--save-layouts" }
Apply is cli.Cli { out as "-o --out" }
Assemble is cli.Cli

type Failure = damaged(Text) | overwrites(Text)

fn main() -> u8 {
  options = cli.read<Options>("relayout") catch e { return cli.report(e) }
  run(options.command) catch e {
    return match e {
      Failure(:damaged(message)) => complain(1, message)
      Failure(:overwrites(message)) => complain(2, message)
      io.Error(error) => complain(2, "{error.unquoted()}")
    }
  }

  0
}

fn complain(exit_code: u8, message: Str) -> u8 {
  io.report(exit_code, "relayout: {system.unquoted_line(message)}")
}

fn run(command: Command) {
  match command {
    :infer(code, data) => io.write_stdout(analyze(code, read_data(data)).report())
    :convert(code, data, options) => {
      check_apart(options.out, [code, data])
      if options.layouts is some(file) { check_apart(file, [code, data, options.out]) }
      original = read_data(data)
      found = analyze(code, original)

      // The layouts go first, so that converted data is never left without the way back.
      if options.layouts is some(file) { io.save(file.path(), swaps_file.encode(found.swaps)) }
      io.save(options.out.path(), found.swaps.convert(original))
      io.write_stdout(found.report())
    }
    :apply(layouts, data, options) => {
      check_apart(options.out, [layouts, data])
      original = read_data(data)
      swaps = swaps_file.decode(
        io.read(layouts.path()),
        original.size,
      ) catch swaps_file.Mistake(mistake) {
        fail Failure.damaged("{mistake}")
      }

      io.save(options.out.path(), swaps.convert(original))
    }
    :assemble(source, options) => {
      check_apart(options.code, [source])
      check_apart(options.data, [source, options.code])
      game = assembler.assemble(io.read_text(source.path())) catch assembler.Mistake(mistake) {
        fail Failure.damaged("{mistake}")
      }

      io.save(options.code.path(), game.code)
      io.save(options.data.path(), game.data)
    }
  }
}

fn check_apart(output: cli.File, others: [cli.File]) {
  for other in others {
    // Only is_within can tell that two names are the same when the file doesn't exist yet.
    if io.is_same_file(output.path(), other.path()) or io.is_within(output.path(), other.path()) {
      fail Failure.overwrites("an output would overwrite another of the command's files")
    }
  }
}

fn read_data(file: cli.File) -> List<u8> { io.read(file.path(), machine.max_data_size) }

fn analyze(code: cli.File, data: [u8]) -> Analysis {
  bytes = io.read(code.path(), machine.max_code_size)
  inferred = analysis.infer(bytes, data.size) catch damage { fail Failure.damaged("{damage}") }
  analysis.analyze(inferred, data)
}

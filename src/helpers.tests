import ./assembler
import ./machine { Program }

pub fn program_of(source: Str) -> Program { machine.decode(assembler.assemble(source).code) }

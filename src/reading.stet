// Reads the functions that begin in one piece of the code.
import ./facts { Collector, Facts }
import ./flow
import ./machine { Damaged, instruction_size }
import ./outline { Outline }
import ./skim { Skim }
import ./tables { Tables }

// `code` is what's within the piece's bounds. If it's damaged, `machine.decode` says where that
// first shows in the whole game.
pub fn read_piece(
  outline: Outline,
  piece: Size,
  code: [u8],
  data_size: Size,
  known: Tables,
) -> Facts fails Damaged {
  var found = Collector.new(), skimmer = Skim.new(outline, data_size), rest = code
  heads = outline.pieces[piece][..]

  // A skim leaves every address to be split later, and just once.
  may_skim = not known.is_chained and skim.is_well_formed(code)
  for index, head in heads {
    size = if heads.get(index + 1) is some(next) {
      Int(next.site - head.site) * instruction_size
    } else {
      rest.size
    }

    if not (may_skim and skimmer.read(rest[..size], head.site, edit found)) {
      function =
        machine.decode_function(rest[..size], head.site, callee => outline.parameter_count(callee))
      flow.follow(function, data_size, known, edit found)
    }

    rest = rest[size..]
  }

  found.finish()
}

// Reads the functions that begin in one piece of the code.
import ./facts { Collector, Facts }
import ./flow
import ./machine { Damaged }
import ./outline { Outline, function_code }
import ./skim { Skim }
import ./tables { Tables }

// `code` is what's within the piece's bounds. If it's damaged, `machine.decode` says where that
// first shows in the whole game.
pub fn read_piece(
  outline: Outline,
  piece: Size,
  code: [u8],
  data_size: Size,
  known: Tables,
) -> Facts fails Damaged {
  require piece < outline.pieces.size
  proved require code.size == outline.bounds(piece).1 - outline.bounds(piece).0

  var found = Collector.new(), skimmer = Skim.new(outline, data_size)
  heads = outline.pieces[piece][..]

  // A skim leaves every address to be split later, and just once.
  may_skim = not known.is_chained and skim.is_well_formed(code)
  for index, head in heads {
    own = function_code(heads, index, code)
    if not (may_skim and skimmer.read(own, head.site, edit found)) {
      function = machine.decode_function(own, head.site, callee => outline.parameter_count(callee))
      flow.follow(function, data_size, known, edit found)
    }
  }

  found.finish()
}

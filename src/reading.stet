// Reads the functions that begin in one piece of the code.
import ./facts { Collector, Facts }
import ./flow
import ./hints { Hints }
import ./machine { Damaged, Register, Site }
import ./outline { Outline, function_code }
import ./skim { Skim }
import ./tables { Tables }

// `code` is what's within the piece's bounds. If it's damaged, `machine.decode` says where that
// first shows in the whole game.
pub fn read_piece(
  outline: Outline,
  piece: Size,
  code: [u8],
  data_size: Size,
  known: Tables,
  hints: Hints,
) -> Facts fails Damaged {
  require piece < outline.pieces.size
  proved require code.size == outline.bounds(piece).1 - outline.bounds(piece).0

  var found = Collector.new(), skimmer = Skim.new(outline, data_size)
  heads = outline.pieces[piece][..]

  // A skim leaves every address to be split later, and just once. It knows nothing of hints.
  may_skim = not known.is_chained and hints.routines.is_empty() and skim.is_well_formed(code)
  for index, head in heads {
    own = function_code(heads, index, code)
    if not (may_skim and skimmer.read(own, head.site, edit found)) {
      function =
        machine.decode_function(own, head.site, callee => argument_count(outline, hints, callee))
      if hints.routines.has(head.site) { continue }
      flow.follow(function, data_size, known, hints, edit found)
    }
  }

  found.finish()
}

// Returns none unless a function begins here. A fill needs just r0, whatever it declares.
fn argument_count(outline: Outline, hints: Hints, callee: Site) -> Register? {
  declared = try outline.parameter_count(callee)
  if hints.routines.get(callee) is some(:fills) { 1 } else { declared }
}

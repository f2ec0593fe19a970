// Why one bit for each piece is enough: noodles only meet in pairs, so it settles their order.
part of postcard

spec fn describes(postcard: Postcard, sent: Plate) -> Bool {
  postcard.toppings.map(read_topping) == sent.toppings
    and postcard.noodles.size == sent.noodles.size
    and every index, bytes in postcard.noodles { is_flattened(bytes.map(read_piece), sent, index) }
}

// These are that noodle's pieces, at height 1 where it's uppermost and 0 where it isn't.
spec fn is_flattened(pieces: [Piece], sent: Plate, index: Int) -> Bool {
  sent.noodles.get(index) is some(noodle)
    and pieces.size == noodle.pieces.size
    and every position, piece in pieces {
      piece.square == noodle.pieces[position].square
        and piece.height == (if sent.top_noodle(piece.square) == index { 1 } else { 0 })
    }
}

spec fn are_flattened(noodles: [Noodle], sent: Plate) -> Bool {
  noodles.size == sent.noodles.size
    and every index, noodle in noodles { is_flattened(noodle.pieces, sent, index) }
}

proof fn meet_in_pairs(noodles: [Noodle], square: Square) {
  require are_well_laid(noodles)
  claim every c, third in noodles {
    every b in 0..c {
      every a in 0..b {
        not (noodles[a].touches(square) and noodles[b].touches(square) and third.touches(square))
      }
    }
  }
}

proof fn order_survives(noodles: [Noodle], sent: Plate, square: Square) {
  require are_well_laid(sent.noodles) and are_flattened(noodles, sent)
  claim keeps_order(sent.noodles, noodles, square)

  meet_in_pairs(sent.noodles, square)
  prove every index, noodle in noodles {
    noodle.touches(square) == sent.noodles[index].touches(square)
      and if noodle.height_at(square) is some(height) {
        height == (if sent.top_noodle(square) == index { 1 } else { 0 })
      }
  }
}

proof fn flattening_is_harmless(noodles: [Noodle], sent: Plate) {
  require are_well_laid(sent.noodles) and are_flattened(noodles, sent)
  claim keeps_paths(sent.noodles, noodles)
  claim every square: Square { keeps_order(sent.noodles, noodles, square) }
  claim are_layered(noodles)
  claim are_well_laid(noodles)
  claim every square: Square {
    if sent.has_noodle(square) {
      any noodle in noodles { noodle.touches(square) }
    }
  }

  prove every index, noodle in noodles {
    noodle.path() == sent.noodles[index].path() and every square: Square {
      noodle.position_of(square) == sent.noodles[index].position_of(square)
    }
  }

  prove every square: Square { keeps_order(sent.noodles, noodles, square) } by {
    order_survives(noodles, sent, square)
  }
}

proof fn code_reads_back(postcard: Postcard) {
  claim read_code(postcard.code()) == postcard.draft()
}

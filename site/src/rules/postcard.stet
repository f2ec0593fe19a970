// A name and a plate as the browser keeps them, and small enough for a link.
import codec
import json { Json }
import ./draft { Draft, keeps_order, keeps_paths }
import ./kitchen_rules { are_well_laid, most_noodles, obeys_the_kitchen }
import ./noodle { Noodle, Piece }
import ./plate { Plate, Topping, are_layered }
import ./square { Square, numbered }

part proofs/postcard

// Each piece and topping is one byte, which is twice its square's number. That's raised by one for
// a piece that's uppermost in its square, and for an olive.
pub data Postcard { name: Text, noodles: List<List<u8>>, toppings: List<u8> }
pub Postcard is Json { is_saved = true }

pub fn Postcard.new(name: Str, plate: Plate) -> Postcard {
  claim result.name == name and describes(result, plate)

  Postcard {
    name,
    noodles: List.filled_by(plate.noodles.size, index => write_noodle(plate, index)),
    toppings: plate.toppings.map(topping => byte_of(topping.square, topping.kind == :olive)),
  }
}

fn write_noodle(plate: Plate, index: Int) -> List<u8> {
  plate.noodles[index].pieces.map(it => byte_of(it.square, plate.top_noodle(it.square) == index))
}

fn byte_of(square: Square, is_raised: Bool) -> u8 {
  u8(2 * square.number() + (if is_raised { 1 } else { 0 }))
}

// Returns none unless it's something that could be laid in the kitchen.
pub fn Postcard.draft(self) -> Draft? {
  claim every sent: Plate {
    if obeys_the_kitchen(sent) and describes(self, sent) {
      result is some(got) and got.name == @name and is_copy(got.plate, sent)
    }
  }

  // This comes first because serving a plate compares every pair of its noodles.
  if @noodles.size > most_noodles { return none }
  assemble(@name, try @read_noodles(), @toppings.map(read_topping))
}

fn Postcard.read_noodles(self) -> List<Noodle>? {
  claim every sent: Plate {
    if describes(self, sent) { result is some(noodles) and are_flattened(noodles, sent) }
  }

  var noodles = List<Noodle>()
  for bytes in @noodles { noodles.push(try Noodle.lay(bytes.map(read_piece))) }
  noodles
}

fn assemble(name: Str, noodles: [Noodle], toppings: [Topping]) -> Draft? {
  claim every sent: Plate {
    if obeys_the_kitchen(sent) and are_flattened(noodles, sent) and toppings == sent.toppings {
      result is some(got) and got.name == name and is_copy(got.plate, sent)
    }
  } by {
    flattening_is_harmless(noodles, sent)
  }

  Draft(name, try Plate.serve(noodles, toppings)) catch _ { return none }
}

fn read_piece(byte: u8) -> Piece { Piece { square: numbered(byte / 2), height: byte % 2 } }

fn read_topping(byte: u8) -> Topping {
  Topping { kind: if byte % 2 == 1 { :olive } else { :meatball }, square: numbered(byte / 2) }
}

// Text that's safe in an address.
pub fn Postcard.code(self) -> Text { codec.base64_url(json.encode(self)) }

pub fn read_code(code: Str) -> Draft? {
  bytes = try codec.from_base64_exact(code, codec.base64_url_safe)
  (try json.try_decode<Postcard>(try bytes.utf8())).draft()
}

pub proof fn arrives_as_sent(sent: Draft) {
  claim read_code(Postcard(sent.name, sent.plate).code()) is some(got)
    and got.name == sent.name
    and is_copy(got.plate, sent.plate)

  code_reads_back(Postcard(sent.name, sent.plate))
}

spec fn is_copy(got: Plate, sent: Plate) -> Bool {
  got.toppings == sent.toppings
    and keeps_paths(sent.noodles, got.noodles)
    and every square: Square { keeps_order(sent.noodles, got.noodles, square) }
}

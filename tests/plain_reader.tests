// A slow reader that follows the format's description and calls nothing in the package, so that a
// mistake which the real writer and reader share can't hide.
import ./samples { Pair }

const header_size = 8
const footer_size = 20

// Takes fields off the end of some bytes.
type Backward { bytes: [u8], at: Int }

fn Backward.number(edit self, width: Int) -> u64 {
  var number = u64(0)
  for _ in 0..width {
    @at -= 1
    number = number * 256 + u64(@bytes[@at])
  }

  number
}

fn Backward.numbers(edit self, count: Int, width: Int) -> List<u64> {
  List.filled_by(count, _ => @number(width)).reversed()
}

// The amounts begin with the ending's, if the state is final.
data Fields {
  start: Int,
  is_final: Bool,
  labels: List<u64>,
  targets: List<u64>,
  amounts: List<u64>,
}

fn fields_at(bytes: [u8], address: Int) -> Fields {
  var reader = Backward { bytes, at: address }
  tag = Int(reader.number(1))
  if tag < 8 or tag >= 24 {
    labels = if tag < 8 { reader.numbers(1, 1) } else { [u64(tag)] }
    targets = reader.numbers(1, if tag < 8 { tag } else { 0 })
    return Fields { start: reader.at, is_final: false, labels, targets, amounts: [0] }
  }

  widths = Int(reader.number(1))
  count = if tag % 8 == 0 { Int(reader.number(1)) + 1 } else { tag % 8 }
  labels = reader.numbers(count, 1)
  targets = reader.numbers(count, widths % 8)
  omitted = widths / 128
  amounts =
    List.filled(omitted, u64(0)) + reader.numbers(count + Int(tag >= 16) - omitted, widths / 8 % 16)
  Fields { start: reader.at, is_final: tag >= 16, labels, targets, amounts }
}

// Returns how each state behaves: the rest of each key that passes through it, with what the path
// adds from there on. The leaf is first and the root is last.
pub fn behaviors(bytes: [u8]) -> List<List<Pair>> {
  var addresses = List<Int>(), at = bytes.size - footer_size
  while at > header_size {
    addresses.push(at)
    at = fields_at(bytes, at).start
  }

  var found = Map<Int, List<Pair>>()
  found[header_size] = [([], 0)]
  for address in reverse addresses {
    state = fields_at(bytes, address)
    var pairs = List<Pair>()
    if state.is_final { pairs.push(([], state.amounts[0])) }
    for i, label in state.labels {
      code = Int(state.targets[i])
      target = if code % 2 == 1 { code / 2 } else { state.start - code / 2 }
      for (rest, sum) in found.get(target) else panic("an arrow leads to no state") {
        pairs.push((concat([[u8(label)], rest]), state.amounts[i + Int(state.is_final)] + sum))
      }
    }

    found[address] = pairs
  }

  found.values()
}

// Returns every path through the map, with the sum of its amounts.
pub fn paths(bytes: [u8]) -> List<Pair> {
  footer = bytes[bytes.size - footer_size..]
  if footer.load_le64(0) == 0 { return [] }
  all = behaviors(bytes)
  all[all.size - 1].map(((key, sum)) => (copy key, footer.load_le64(8) + sum))
}

fn bytes_of(tail: Tail) -> List<u8> {
  var bytes = List.filled(room, u8(0))
  tail.write(edit bytes, 0)
  copy bytes[..tail.size()]
}

test "a tail is the end of the last name, whatever is before it" {
  name = "abcdefghijklmnopqrstuvwxyz0123456789".bytes.first_items(each(0..=36))
  folder = each("", "/", "/a/b/", "/a folder whose name is longer than a tail/")
  tail = Tail.of(concat([folder, name]))
  expect bytes_of(tail) == name.last_items(23)
  expect tail.equals(Tail.of(name)) and tail.tag() != 0
}

type Piece = a | b | seven
type Name = List<Piece> where it.size <= 5

fn spell(name: Name) -> List<u8> {
  letters = name.map(piece => if piece is :seven { "aaaaaaa" } else { piece.name })
  copy letters.join("").bytes.first_items(23)
}

test "tails compare as their bytes do" (first: Name, second: Name) {
  (left, right) = (spell(first), spell(second))
  expect Tail.of(left).is_before(Tail.of(right)) == (left < right)
  expect Tail.of(left).equals(Tail.of(right)) == (left == right)
}

test "a NUL isn't taken for padding" { expect not Tail.of("a\0").equals(Tail.of("a")) }

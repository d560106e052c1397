test "a tail is the end of the last name, whatever is before it" {
  name = "abcdefghijklmnopqrstuvwxyz0123456789".bytes.first_items(each(0..=36))
  folder = each("", "/", "/a/b/", "/a folder whose name is longer than a tail/")
  tail = Tail.of(concat([folder, name]))
  expect bytes_of(tail.packed()) == name.last_items(23)
  expect tail.equals(Tail.of(name)) and tail.equals(Tail.unpack(tail.packed()))
}

type Piece = a | b | seven
type Name = List<Piece> where it.size <= 5

fn spell(name: Name) -> List<u8> {
  letters = name.map(piece => if piece is :seven { "aaaaaaa" } else { piece.name })
  copy letters.join("").bytes
}

test "tails compare as their bytes do" (first: Name, second: Name) {
  (left, right) = (copy spell(first).first_items(23), spell(second))
  for folder in ["", "/", "/a longer folder/"] {
    rest = Tail.starting(concat([folder, right]), folder.size)
    expect Tail.of(left).is_before(rest) == (left < right)
    expect Tail.of(left).equals(rest) == (left == right)
  }
}

test "a NUL isn't taken for padding" { expect not Tail.of("a\0").equals(Tail.of("a")) }

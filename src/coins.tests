import tasks
import ./angle { degree }

pub fn coin(name: Str, degrees: [Int]) -> Coin<Angle> {
  Coin { name, readings: degrees.map(whole => Angle(degree * whole)) }
}

pub fn problem_with(input: [u8]) -> Text? {
  _ = parse(input) catch problem { return problem.message() }
  none
}

pub fn problem_with_photos(input: [u8]) -> Text? {
  _ = parse_with_photos(input) catch problem { return problem.message() }
  none
}

test "a coin's rows may be anywhere, and repeated readings all count" {
  expect parse("coin,degrees\nb,10\na,-1\nb,10\nb,12")
    == [coin("a", [359]), coin("b", [10, 10, 12])]
}

// Changes one byte of a valid input, or truncates the input there.
test "damaged input doesn't crash or hang the reader" (position: u16, new_byte: u8?) {
  var input = copy "coin,photo,degrees\r\n\"a,\"\"é\",1,-12.5\n,,\nb,2,360\n".bytes
  index = Int(position) % input.size
  if new_byte is some(byte) { input[index] = byte } else { input.truncate(index) }
  _ = tasks.isolated(
    limits: tasks.Limits { cpu: :total(1s), memory: 1 << 28 },
    () => (problem_with(input), problem_with_photos(input)),
  )
}

// Prints the lines of standard input that match the arguments.
import io
import ./queries

fn main() -> u8 {
  query = queries.parse(Env.args().map(term => "{term}")) else return 2
  lines = query.matching_lines(io.read_stdin().utf8_lossy()) else return 1
  for line in lines { Console.print("{line.number}: {line.text}") }
  0
}

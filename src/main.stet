// Prints the words of standard input, as the index will see them.
import io
import ./words

fn main() {
  for word in words.split(io.read_stdin().utf8_lossy()) { Console.print(word.key) }
}

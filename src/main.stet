// Six Went Into the Booth: a photo booth puzzle.
import ./rules

fn main() {
  for cousin in rules.Cousin.all { Console.print(cousin.title) }
}

// Prints each formula on the command line in Hill notation, with its mass.
import ./composition { Composition }
import ./formula

fn main() {
  for argument in Env.args() {
    atoms = Composition.of(formula.parse(argument))
    Console.print("{atoms.hill_formula().write()} {atoms.mass()}")
  }
}

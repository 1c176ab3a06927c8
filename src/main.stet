// Prints the singly charged positive ions of each formula on the command line.
import io
import ./composition { Composition }
import ./formula
import ./ions
import ./report

fn main() {
  for argument in Env.args() {
    compound = Composition.of(formula.parse(argument))
    io.write_stdout(report.ion_table(ions.expected(compound, 1, :positive)))
  }
}

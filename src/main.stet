// Prints each formula on the command line as it's understood.
import ./formula

fn main() {
  for argument in Env.args() { Console.print(formula.parse(argument).write()) }
}

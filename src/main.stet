// The command: reads a recipe and a kitchen, and prints the page or says why it can't.
import cli
import io
import system
import ./amounts { Servings }
import ./cookware { Vessel }
import ./jobs
import ./page
import ./recipe
import ./runs { Shortage }
import ./source { Mistake }

// Turns a recipe's nested operations into numbered steps, with lists of ingredients and equipment.
data Options {
  recipe: cli.FileOrDash,  // the recipe file, or - for standard input
  servings: Servings?,     // how many to cook for, if not as the recipe is written
  kitchen: cli.File?,      // the cookware, if not that of an ordinary home
}

Options is cli.Cli {
  recipe as "RECIPE", servings as "-s --servings N", kitchen as "-k --kitchen FILE"
}

table Cause   | exit_code: u8 {
  bad_file    | 1
  unreadable  | 2
  cannot_cook | 3
  output_lost | 4
}

type Failure { cause: Cause, message: Text }

fn failure_at(cause: Cause, file: Str, line: Int, message: Str) -> Failure {
  Failure { cause, message: "{file}:{line}: {message}" }
}

fn read_text(path: Path?, name: Str) -> Text {
  bytes = io.reader_or_stdin(path).read_all() catch e {
    fail Failure { cause: :unreadable, message: "{e}" }
  }

  bytes.into_text() else fail Failure { cause: :bad_file, message: "{name}: this isn't UTF-8 text" }
}

fn read_kitchen(file: cli.File?) -> List<Vessel> {
  name = file?.text() else "the home kitchen"
  text = if file is some(named) {
    read_text(named.path(), name)
  } else {
    cookware.home_kitchen.text()
  }

  cookware.parse(text) catch Mistake(e) { fail failure_at(:bad_file, name, e.line, e.message) }
}

fn run(options: Options) {
  name = options.recipe.file()?.text() else "standard input"
  dish = recipe.parse(read_text(options.recipe.path(), name)) catch Mistake(e) {
    fail failure_at(:bad_file, name, e.line, e.message)
  }

  kitchen = read_kitchen(options.kitchen)
  text = page.compile(dish, kitchen, options.servings else dish.servings) catch e {
    fail match e {
      Shortage(shortage) => failure_at(:cannot_cook, name, shortage.line, shortage.message)
      jobs.TooLarge(_) => Failure {
        cause: :cannot_cook,
        message: "{name}: this is too much to plan: cook for fewer people, or use larger cookware",
      }
    }
  }

  io.with_stdout(print => print(text)) catch e {
    fail Failure { cause: :output_lost, message: "the output is incomplete: {e.text()}" }
  }
}

fn main() -> u8 {
  options = cli.read<Options>("recipe-steps") catch e { return cli.report(e) }
  run(options) catch failure {
    return io.report(
      failure.cause.exit_code,
      "recipe-steps: {system.unquoted_line(failure.message)}",
    )
  }

  0
}

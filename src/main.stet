// The command: reads a plan, designs the quilt, and saves its files.
import cli
import io
import system
import ./cards
import ./picture
import ./plan
import ./quilt { Quilt }
import ./recipe
import ./search

// Only `save` changes anything on the disk, and it's told which file the plan was read from.
claim never uses files except [files.read, save]
claim before save(_, _, plan_file) { last io.read_text(path, _) returned _ and path == plan_file }

// Assigns a pile of scrap fabrics to the blocks of a quilt, and saves its pictures and recipes.
data Options {
  plan: cli.File,
  out: cli.File,                                      // the folder to save the files in
  seed: Int = search.Settings {}.seed,                // another number gives another shuffle
  rounds: search.Rounds = search.Settings {}.rounds,  // how long to go on swapping
}

Options is cli.Cli { plan as "PLAN", out as "-o --out FOLDER" }

// The ways that a run can fail. Each one holds the message for the user.
type Failure = bad_plan(Text) | bad_command(Text) | not_saved(Text)

data Output { name: Text, contents: Text }

fn Output.path_in(self, folder: Path) -> Path { "{folder}/{@name}" }

// With no ports, nothing but the design can decide what's in the files.
fn outputs(quilt: Quilt) -> List<Output> uses nothing {
  [
    Output { name: "quilt.svg", contents: picture.in_color(quilt) },
    Output { name: "gray.svg", contents: picture.in_gray(quilt) },
    Output { name: "recipes.txt", contents: recipe.write(quilt) },
    Output { name: "recipes.svg", contents: cards.draw(quilt) },
  ]
}

fn save(files: [Output], folder: Path, plan_file: Path) {
  // Nothing is saved until its path has been found not to lead to the plan.
  claim before io.save(path, _, _) { io.is_same_file(path, plan_file) returned false }
  claim never uses files except [files.read, io.make_folders, io.lock, io.save]

  io.make_folders(folder)

  // Without this, two runs could leave one's picture beside the other's recipes.
  _lock = io.lock("{folder}/")
  for at, file in files {
    invariant every checked in files[..at] {
      io.is_same_file(checked.path_in(folder), plan_file) returned false
    }

    if io.is_same_file(file.path_in(folder), plan_file) {
      fail Failure.bad_command("saving {file.name} would overwrite the plan. Choose another folder")
    }
  }

  for file in files {
    io.save(file.path_in(folder), file.contents) catch e {
      fail Failure.not_saved("{e}. The files in the folder may now be from different runs")
    }
  }
}

fn run(options: Options) {
  text = io.read_text(options.plan.path()) catch e { fail Failure.bad_command("{e}") }
  settings = search.Settings { seed: options.seed, rounds: options.rounds }
  design = quilt.design(plan.parse(text), settings) catch e {
    fail Failure.bad_plan("{options.plan.text()}: {e.text()}")
  }

  save(outputs(design), options.out.path(), options.plan.path()) catch io.Error(e) {
    fail Failure.not_saved("{e}")
  }

  Console.print(
    "{recipe.summary(design)}The recipes and those seams are listed in {options.out.text().trim_suffix("/")}/recipes.txt"
  )
}

fn report_error(exit_code: u8, message: Str) -> u8 {
  io.report(exit_code, "quilt: {system.unquoted_line(message)}")
}

fn main() -> u8 {
  options = cli.read<Options>("quilt") catch e { return cli.report(e) }
  run(options) catch failure {
    return match failure {
      :bad_plan(message) => report_error(1, message)
      :bad_command(message) => report_error(2, message)
      :not_saved(message) => report_error(3, message)
    }
  }

  0
}

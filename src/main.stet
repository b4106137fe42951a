// The command line. Every command reads a parish's folder, and prints its answer.
import cli
import io
import printf
import system
import ./books
import ./forest { Luck, RunNumber }
import ./job_sheet
import ./mistake { Mistake }
import ./needs
import ./outcome
import ./parish { Year, last_year }
import ./report
import ./study { Study }
import ./summary
import ./text_map
import ./work { Layout }

// Grows a church forest for a century, and compares plans for renewing it. FOLDER holds site.txt,
// species.csv, trees.csv and parish.json.
data Options {
  seed: Int = 1,  // the same seed always gives the same results
  command: Command,
}

type Command =
  | compare(folder: cli.File, ManyRuns)  // rank the plans, and name species with no successors
  | report(folder: cli.File, ManyRuns)  // print the same as a web page, with maps
  | map(folder: cli.File, plan: Text, MapOptions)  // draw the canopy in some year
  | ledger(folder: cli.File, plan: Text, OneRun)  // print each year's tree counts, as CSV
  | work(folder: cli.File, plan: Text, OneRun)  // print each year's work, as CSV
  | needs(folder: cli.File, plan: Text, OneRun)  // print what each species lacks for its target
  | sheet(folder: cli.File, plan: Text, SheetOptions)  // print one year's jobs and their places

data ManyRuns {
  runs: RunNumber = 20,  // how many futures to grow for each plan
}

data OneRun {
  run: RunNumber = 1,  // which of the seed's runs to follow
}

data MapOptions {
  year: MapYear = last_year,  // the year to draw, where 0 is the survey
  run: RunNumber = 1,         // which of the seed's runs to follow
}

data SheetOptions {
  year: Year = 1,      // the year whose jobs to list
  run: RunNumber = 1,  // which of the seed's runs to follow
}

type MapYear = Int where 0 <= it <= last_year

Options is cli.Cli { command as "COMMAND" }
ManyRuns is cli.Cli
OneRun is cli.Cli
MapOptions is cli.Cli
SheetOptions is cli.Cli

fn read_study(folder: cli.File) -> Study {
  study.read(name => io.read_text("{folder.path()}/{name}"))
}

fn layout_named(inputs: Study, name: Str) -> Layout {
  plans = inputs.parish.plans
  plan = plans.first_where(plan => plan.name == name) else {
    names = plans.map(plan => plan.name).join(", ")
    fail Mistake { message: "there's no plan called \"{name}\". The plans are {names}" }
  }

  Layout.new(inputs, plan)
}

fn answer(options: Options) -> Text {
  seed = options.seed
  match options.command {
    :compare(folder, many) => {
      inputs = read_study(folder)
      summary.for_terminal(inputs, outcome.compare(inputs, seed, many.runs))
    }
    :report(folder, many) => {
      inputs = read_study(folder)
      report.page(inputs, outcome.compare(inputs, seed, many.runs)).into_text()
    }
    :map(folder, plan, choice) => {
      inputs = read_study(folder)
      layout = layout_named(inputs, plan)
      grown = forest.grow(inputs, layout, Luck { seed, run: choice.run }, choice.year, (_, _) => {})
      text_map.draw(inputs, layout, grown)
    }
    :ledger(folder, plan, choice) => {
      inputs = read_study(folder)
      books.ledger(inputs, layout_named(inputs, plan), Luck { seed, run: choice.run })
    }
    :work(folder, plan, choice) => {
      inputs = read_study(folder)
      books.work_diary(inputs, layout_named(inputs, plan), Luck { seed, run: choice.run })
    }
    :needs(folder, plan, choice) => {
      inputs = read_study(folder)
      needs.year_by_year(inputs, layout_named(inputs, plan), Luck { seed, run: choice.run })
    }
    :sheet(folder, plan, choice) => {
      inputs = read_study(folder)
      layout = layout_named(inputs, plan)
      job_sheet.for_year(inputs, layout, Luck { seed, run: choice.run }, choice.year)
    }
  }
}

// Names come from the parish's files, so they mustn't be able to control the terminal.
fn printable(text: Str) -> Text {
  text.lines().map(line => "{printf.replace_control_chars(line)}\n").join("")
}

fn main() -> u8 {
  options = cli.read<Options>("church-forest") catch e { return cli.report(e) }
  text = answer(options) catch e {
    return match e {
      Mistake(mistake) => io.report(1, "church-forest: {system.unquoted_line(mistake.message)}")
      io.Error(error) => io.report(2, "church-forest: {error}")
    }
  }

  io.with_stdout(add => add(printable(text))) catch e {
    return io.report(3, "church-forest: the output is incomplete: {e}")
  }

  0
}

// The command line.
import cli
import io
import system
import ./filing { Filing }
import ./index { Index }
import ./names { Variants }
import ./problems { Damage, Refusal }
import ./search
import ./slots

// Keeps a surname index of baptisms, as a sorted text file in the folder INDEX.
type Command =
  | create(index: cli.File, Create)  // make an index
  | find(index: cli.File, Find)      // print the baptisms that match, or all of them

data Create {
  variants: cli.File?,       // groups of spellings, one to a line, with commas between
  from: cli.FileOrDash?,     // rows to start with, or - for standard input
  width: slots.Width = 128,  // bytes in each line
}

data Find {
  surname: Text?,  // in any of its spellings
  forename: Text?,
  parish: Text?,
}

Command is cli.Cli
Create is cli.Cli
Find is cli.Cli { surname as "SURNAME" }

fn create(folder: Path, options: Create) {
  variants_text = if options.variants is some(file) { io.read_text(file.path()) } else { "" }
  filing = Filing { variants: Variants.parse(variants_text), width: options.width }
  var lines = List<Text>()
  if options.from is some(rows) { lines = filing.read_lines(io.reader_or_stdin(rows.path())) }
  count = index.create(folder, options.width, variants_text, lines)
  io.write_stdout("created an index of {count.with_noun("entry", "entries")}\n")
}

fn find(folder: Path, options: Find) {
  opened = Index.open(folder)
  Find { surname, forename, parish } = options
  query = search.Query { surname, forename, parish }
  io.with_stdout(print => search.find(opened, query, found: entry => print("{entry.row()}\n")))
}

fn run(command: Command) {
  match command {
    :create(folder, options) => create(folder.path(), options)
    :find(folder, options) => find(folder.path(), options)
  }
}

fn report(exit_code: u8, message: Str) -> u8 {
  io.report(exit_code, "baptisms: {system.unquoted_line(message)}")
}

fn main() -> u8 {
  command = cli.read<Command>("baptisms") catch e { return cli.report(e) }
  run(command) catch failure {
    return match failure {
      io.Error(error) => report(1, error.unquoted())
      Refusal(refusal) => report(2, refusal.message)
      Damage(damage) => report(3, "the index is damaged: {damage.message}")
    }
  }

  0
}

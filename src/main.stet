// barn FOLDER
//
// FOLDER has farm.json, and a file of notes for each person, such as ann.txt.
import cli
import client
import io
import settings
import system
import web { Http }
import zone
import ./chore_server
import ./farm { Farm }
import ./notes { Notebook }
import ./register
import ./report
import ./sync { Sync }

// A panic over one cow would stop the others' notes.
must only panic explicitly

// Sends the barn notes in FOLDER to the herd register, updates the reminders on the chore server,
// and prints today's jobs. Set REGISTER_URL, REGISTER_TOKEN, CHORES_URL and CHORES_TOKEN first.
data Options { folder: cli.File }

Options is cli.Cli { folder as "FOLDER" }

table Exit      | code: u8 {
  up_to_date    | 0
  has_questions | 1
  not_started   | 2
  unfinished    | 3
}

fn prepare(folder: Path) -> Sync {
  Sync {
    register: register.from_env(),
    chore_server: chore_server.from_env(),
    farm: settings.json_file<Farm>("{folder}/farm.json"),
    today: zone.local(system.time_zone()).to_local(Clock.now()).date,
  }
}

// A file that can't be read is added to `failures`, and the other people's notes go ahead.
fn read_notebook(folder: Path, edit failures: List<Text>) -> Notebook {
  var notebook = Notebook {}
  for name in io.list_names(folder) {
    file = "{name}"
    if not notes.is_notes_file(file) { continue }
    notebook.add_file(file, io.read("{folder}/{name}")) catch e { failures.push("{e}") }
  }

  notebook
}

fn complain(exit: Exit, message: Str) -> u8 {
  io.report(exit.code, "barn: {system.unquoted_line(message)}")
}

fn main() -> u8 {
  options = cli.read<Options>("barn") catch e { return cli.report(e) }
  folder = options.folder.path()
  var failures = List<Text>()
  (run, notebook) = (prepare(folder), read_notebook(folder, edit failures)) catch e {
    return complain(:not_started, "{e}")
  }

  // Failed calls are reported below, by cow, so the client needn't log them too.
  outcomes = with Http = client.new_pool(quiet: true) { run.herd(notebook, edit failures) }
  page = report.page(run.today, outcomes, notebook, is_complete: failures.is_empty())
  io.write_stdout(page) catch e { failures.push("output was lost: {e}") }

  for failure in failures { _ = complain(:unfinished, failure) }
  if not failures.is_empty() {
    return complain(:unfinished, "some of the work isn't done. It's safe to run this again.")
  }

  is_clear =
    notebook.unreadable.is_empty() and outcomes.all(outcome => outcome.questions.is_empty())
  if is_clear { Exit.up_to_date.code } else { Exit.has_questions.code }
}

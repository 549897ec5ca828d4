// The command that drives the library in src/review. Only this file reads, prints or asks the time.

must only panic explicitly

import cli
import io
import system
import time { Date }
import ./author_text
import ./editor_text
import ./review/events { Name }
import ./review/journal { Journal, last_day, replay }
import ./review/paper { Paper }
import ./review/rules { Rules }
import ./review/standing { Standing }
import ./review/summary { Summary }

// Replays a journal's history, and says where its papers stand.
data Options {
  on: Date?,  // show the end of this day, and leave out later events
  command: Command,
}

type Command =
  | editor(rules: cli.File, history: cli.File, paper: Name?)  // show one paper, or all, in full
  | author(rules: cli.File, history: cli.File, paper: Name)   // show what its authors may see

Options is cli.Cli { on as "--on DATE", command as "COMMAND" }

data Failure { exit_code: u8, message: Text }

const mistake_for_authors = "the history has a mistake, which the editor can see"

fn read(file: cli.File) -> List<u8> {
  io.read(file.path()) catch e { fail Failure { exit_code: 2, message: "{e}" } }
}

fn read_rules(file: cli.File) -> Rules {
  source = read(file)
  Rules.read(source) catch e { fail Failure { exit_code: 1, message: "{file}: {e}" } }
}

fn find_paper(journal: Journal, id: Name, day: Date) -> read Paper {
  journal.papers.get(id)
    else fail Failure { exit_code: 1, message: "no paper {id} was submitted by {day}" }
}

fn standing_text(journal: Journal, id: Name, day: Date) -> Text {
  claim if succeeds {
    journal.papers.get(id) is some(paper)
      and result == editor_text.render(id, Standing.of(paper, day))
  }

  editor_text.render(id, Standing.of(find_paper(journal, id, day), day))
}

// Events after `until` are left out, and `day` decides who's late.
fn editor_view(rules: Rules, history_file: cli.File, only: Name?, until: Date, day: Date) -> Text {
  // Each paper is shown as the replay left it.
  claim before standing_text(journal, _, shown_on) {
    any replay(used_rules, _, used_until) returned replayed {
      used_rules == rules
        and used_until == until
        and shown_on == day
        and identical(replayed.journal, journal)
    }
  }

  history = read(history_file)
  replayed = replay(rules, history, until) catch bad {
    fail Failure { exit_code: 1, message: "{history_file}: {bad}" }
  }

  if replayed.later_events > 0 {
    io.print_error(
      "standing: left out {replayed.later_events.with_noun("event", "events")} after {until}"
    )
  }

  ids: List<Name> = if only is some(id) { [id] } else { replayed.journal.papers.keys() }
  ids.map(id => standing_text(replayed.journal, id, day)).join("\n")
}

// This may go straight to the authors, errors included. So it says nothing of later events, or of
// what's wrong with a line.
fn author_view(rules: Rules, history_file: cli.File, id: Name, until: Date, day: Date) -> Text {
  claim never uses Log
  claim never uses Stdout

  // It's the text of that paper's summary, and has nothing else from the history.
  claim if succeeds {
    any replay(used_rules, _, used_until) returned replayed {
      used_rules == rules
        and used_until == until
        and replayed.journal.papers.get(id) is some(paper)
        and result == author_text.render(Summary.of(paper))
    }
  }

  claim if replay failed _ {
    fails Failure { message, .. } and message == mistake_for_authors
  }

  claim if fails and replay returned _ {
    fails Failure { message, .. } and message == "no paper {id} was submitted by {day}"
  }

  history = read(history_file)
  replayed = replay(rules, history, until) catch _ {
    fail Failure { exit_code: 1, message: mistake_for_authors }
  }

  author_text.render(Summary.of(find_paper(replayed.journal, id, day)))
}

fn run(options: Options) {
  // Without --on, neither command leaves out an event, whatever its date.
  claim before replay(_, _, until) {
    if options.on is some(day) {
      until == day
    } else {
      every date: Date { date <= until }
    }
  }

  // The authors' command prints their view, and nothing else.
  claim if options.command is :author(_, _, asked) {
    editor_view never called
      and if succeeds {
        any author_view(_, _, id, _, shown_on) returned text {
          id == asked and (options.on else shown_on) == shown_on and io.printed() == text
        }
      }
  }

  // It logs nothing, and gives no reason for a bad line.
  claim if options.command is :author(..) {
    Log.line never called
      and Log.record never called
      and Stderr.write never called
      and if replay failed _ {
        fails Failure { message, .. } and message == mistake_for_authors
      }
  }

  until = options.on else last_day
  day = options.on else time.date(Clock.now())
  output = match options.command {
    :editor(rules, history, id) => editor_view(read_rules(rules), history, id, until, day)
    :author(rules, history, id) => author_view(read_rules(rules), history, id, until, day)
  }

  io.with_stdout(add => add(output)) catch e {
    fail Failure { exit_code: 3, message: "the output is incomplete: {e}" }
  }
}

fn main() -> u8 {
  options = cli.read<Options>("standing") catch e { return cli.report(e) }
  run(options) catch failure {
    return io.report(failure.exit_code, "standing: {system.unquoted_line(failure.message)}")
  }

  0
}

// healthcheck: summarizes a daily export, and judges it by the files that were accepted before.
import cli
import io
import system
import ./complaint { Complaint }
import ./delivery { Delivery }
import ./examples
import ./export { BadHeader, Export }
import ./groups { Groups }
import ./history { History }
import ./judge { Waivers }
import ./profile { Profile }
import ./report
import ./storage

// The history is only saved after a judgment that found nothing wrong, and nothing else is written.
claim before storage.save(_, _) { last judge.complaints returned found and found.is_empty() }
claim never uses files except [files.read, io.make_folders, io.lock, storage.save]

// Only the check that the command line asks for saves it.
claim never uses storage.save except [check]

claim before check(file, options) {
  any cli.read<Command>(_, _, _, _, _) returned asked {
    identical(asked, Command.check(file, options))
  }
}

const exit_rejected: u8 = 1
const exit_trouble: u8 = 2

// Checks a daily CSV export against the ones that were accepted before.
type Command =
  | check(file: cli.File, Check)        // judge a file, and add it to the history if it's accepted
  | summary(file: cli.File, Summarize)  // print each numeric field's figures

data Check {
  history: cli.File,  // the folder that keeps the history
  by: Text?,  // also judge each group of rows that share this field, such as a station
  dry_run: Bool,  // give the verdict, but leave the history as it is
  ignore: List<Text>,  // neither judge nor record this field, such as a serial number
  relearn: List<Text>,  // this field has changed on purpose: start its history again from this file
  relearn_group: List<Text>,  // this group is replaced or retired: start its history again
  allow_size: Bool,  // let the file have far fewer or more rows than before, or a group far fewer
  allow_repeat: Bool,  // let the file have the same figures as an earlier one
  replaces: Replaced,  // this accepted file was faulty: judge without it, and take its place
} where by is not none or relearn_group.is_empty(), "--relearn-group needs --by"

// It's a list because an optional would keep the last of two names, and say nothing.
type Replaced = List<Text> where it.size <= 1, "can only be given once"

data Summarize {
  // also give the figures of each group of rows that share this field, such as a station
  by: Text?,
}

Command is cli.Cli
Summarize is cli.Cli { by as "--by FIELD" }

Check is cli.Cli {
  history as "--history FOLDER",
  by as "--by FIELD",
  ignore as "--ignore FIELD",
  relearn as "--relearn FIELD",
  relearn_group as "--relearn-group NAME",
  replaces as "--replaces NAME"
}

data Verdict { complaints: List<Complaint>, earlier_files: Int }

fn groups_in(source: Export, by: Text?) -> Groups? {
  claim if succeeds { result?.field == by }

  Groups.of(source, try by)
}

fn summarize(file: cli.File, options: Summarize) -> u8 {
  source = export.open(file.path())
  grouped = groups_in(source, options.by)
  found = Profile.of(source)
  var text = report.overview(file.text(), source.names, found, grouped)
  if grouped is some(all) { text.add(report.group_tables(source.names, found, all)) }
  io.write_stdout(text)
  0
}

fn check(file: cli.File, options: Check) -> u8 {
  claim if succeeds and result == exit_rejected { storage.save never called }
  claim if options.dry_run { storage.save never called }
  claim if succeeds and result == 0 and not options.dry_run { storage.save returned _ }
  claim if succeeds {
    (result == 0) == (last judge.complaints returned drawn and drawn.is_empty())
  }

  // The file that's judged is the one that was named, as it was read.
  claim before export.open(path, piece_bytes) { path == file.path() and piece_bytes is none }
  claim before Profile.of(read_from) {
    any export.open returned opened { identical(read_from, opened) }
  }

  claim before groups_in(read_from, by) {
    by == options.by and any export.open returned opened { identical(read_from, opened) }
  }

  claim before judge.complaints(given, _, _) {
    last Profile.of returned figures
      and last groups_in returned all
      and any export.open returned opened {
        identical(given, Delivery.of(file.text(), opened.names, figures, all))
      }
  }

  // It's judged by the history in the named folder, less any file that it replaces, and only what
  // was asked for is waived.
  claim before judge.complaints(_, earlier, waived) {
    last storage.load(folder) returned loaded
      and folder == options.history.path()
      and match options.replaces.first() {
        none => identical(earlier, loaded)
        some(name) => history.is_rest_of(earlier, loaded, name)
      }
      and (waived.ignored, waived.relearned) == (options.ignore, options.relearn)
      and waived.relearned_groups == options.relearn_group
      and (waived.allow_size, waived.allow_repeat) == (options.allow_size, options.allow_repeat)
  }

  // There's no verdict unless that history has the file that's to be replaced.
  claim if succeeds and options.replaces.first() is some(name) {
    last storage.load returned loaded and any day in loaded.accepted { day.name == name }
  }

  // What's saved there is that history with that file.
  claim before storage.save(folder, saved) {
    folder == options.history.path()
      and last judge.complaints(given, earlier, _) returned _
      and identical(
        saved,
        earlier.with_file(
          given.into_record().without(options.ignore),
          options.relearn,
          options.relearn_group,
        ),
      )
  }

  source = export.open(file.path()) catch BadHeader(problem) {
    // A name that the history lacks is trouble, whatever the file holds.
    if not options.replaces.is_empty() { _ = remaining_history(options) }
    io.write_stdout(report.header_verdict(problem))
    return exit_rejected
  }

  grouped = groups_in(source, options.by)
  found = Profile.of(source)
  today = Delivery.of(file.text(), source.names, found, grouped)
  verdict = if options.dry_run {
    judged(today, remaining_history(options), options)
  } else {
    submit(today, options)
  }

  var text = report.overview(file.text(), source.names, found, grouped)
  in_full = report.shown_count(verdict.complaints)
  for at, shown in examples.find(source, found.stretches, verdict.complaints[..in_full]) {
    text.add(report.complaint_text(verdict.complaints[at], shown))
  }

  text.add(report.not_shown(verdict.complaints[in_full..]))
  text.add(report.verdict(verdict.complaints.size, verdict.earlier_files))
  io.write_stdout(text)
  if verdict.complaints.is_empty() { 0 } else { exit_rejected }
}

// The history without the file that's being replaced. What's on disk still has it.
fn remaining_history(options: Check) -> History {
  var kept = storage.load(options.history.path())
  if options.replaces is [name] { kept.withdraw(name) }
  kept
}

fn judged(today: Delivery, earlier: History, options: Check) -> Verdict {
  waived = Waivers {
    ignored: options.ignore,
    relearned: options.relearn,
    relearned_groups: options.relearn_group,
    allow_size: options.allow_size,
    allow_repeat: options.allow_repeat,
  }

  Verdict {
    complaints: judge.complaints(today, earlier, waived),
    earlier_files: earlier.accepted.size,
  }
}

// The lock is held from the load to the save, so a file is judged by the history that it joins.
fn submit(take today: Delivery, options: Check) -> Verdict {
  folder = options.history.path()
  io.make_folders(folder)
  _lock = io.lock("{folder}/")
  var kept = remaining_history(options)
  verdict = judged(today, kept, options)
  if verdict.complaints.is_empty() {
    file = today.into_record().without(options.ignore)
    if file.by is some(grouping) { kept.forget_groups(grouping.field, options.relearn_group) }
    kept.add(file, options.relearn)
    storage.save(folder, kept)
  }

  verdict
}

fn run(command: Command) -> u8 {
  match command {
    :check(file, options) => check(file, options)
    :summary(file, options) => summarize(file, options)
  }
}

// std/cli says that any list can be repeated, which isn't so of --replaces.
fn print_help(lines: [LogLine]) -> u8 {
  for line in lines {
    text = "{line}"
    is_single = text.trim_start().starts_with("--replaces ")
    Console.print(if is_single { text.trim_suffix(" (can be repeated)") } else { text })
  }

  0
}

fn main() -> u8 {
  command = cli.read<Command>("healthcheck", prints_help: false) catch e {
    return if e.reason is :help { print_help(e.help) } else { cli.report(e) }
  }

  run(command) catch e {
    io.report(exit_trouble, "healthcheck: {system.unquoted_line("{e}")}")
  }
}

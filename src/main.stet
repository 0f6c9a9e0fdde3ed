// patchwaves [--date DATE] [--dry-run] [--first-run] [--json] FOLDER
//
// The only module that reads files and prints. The rest of the program works on plain values.
must only panic explicitly

import cli
import io
import json
import system
import time { Date }
import zone
import ./briefing { Briefing }
import ./incidents { Incidents }
import ./memory { Memory }
import ./memory_rules
import ./plan
import ./report_rules
import ./reports
import ./site { Invalid, Site }

// Reads site.json, installed.csv and incidents.csv in FOLDER, updates the memory in FOLDER/memory,
// and prints tonight's work list with a reason for every hold.
data Options {
  folder: cli.File,
  date: Date?,      // the day to plan for, in place of today
  dry_run: Bool,    // show the plan, but remember nothing
  first_run: Bool,  // start a memory, on the very first morning only
  json: Bool,       // print JSON, for the program that does the installing
}

Options is cli.Cli { folder as "FOLDER", date as "--date DATE" }

// The ways that a run can fail. Each one holds the message for the user.
type Failure = invalid_input(Text) | read_failed(Text) | wrong_option(Text) | write_failed(Text)

table exit_code(failure: Failure) -> u8 {
  :invalid_input(_) => 1
  :read_failed(_)   => 2
  :wrong_option(_)  => 2
  :write_failed(_)  => 3
}

const no_memory = "there's no memory/memory.json: restore the backup, "
  + "or use --first-run if this really is the first morning"

fn local_date() -> Date {
  local = zone.local(system.time_zone()) catch e { fail Failure.read_failed("{e}") }
  local.to_local(Clock.now()).date
}

fn read_input<T: Owned>(folder: Path, name: Str, parse: fn(Str) -> T fails Invalid) -> T {
  contents = io.read("{folder}/{name}") catch e { fail Failure.read_failed("{e.unquoted()}") }
  text = contents.utf8() else fail Failure.invalid_input("{name}: it isn't UTF-8 text")
  parse(text) catch e { fail Failure.invalid_input("{name}: {e.message}") }
}

fn read_site(folder: Path) -> Site { read_input(folder, "site.json", text => site.parse(text)) }

fn note(message: Str) {
  io.print_error("patchwaves: {system.unquoted_line(message)}")
}

// Runs take turns, so that each one sees what the one before it saved.
fn lock_memory(folder: Path, is_first_run: Bool) -> io.Lock {
  // A wrong folder or site is refused before anything is made or waited for.
  _ = read_site(folder)

  {
    if is_first_run { io.make_folders("{folder}/memory") }
    io.lock("{folder}/memory/")
  } catch e {
    if e.reason is :missing and not is_first_run { fail Failure.read_failed(no_memory) }
    fail Failure.write_failed("can't lock the memory: {e.unquoted()}")
  }
}

// Returns none only if the file is missing.
fn read_memory(folder: Path) -> List<u8>? {
  io.read("{folder}/memory/memory.json") catch e {
    if e.reason is not :missing { fail Failure.read_failed("{e.unquoted()}") }
    return none
  }
}

fn load_memory(folder: Path, options: Options) -> Memory {
  saved = read_memory(folder) else {
    if not options.first_run and not options.dry_run { fail Failure.read_failed(no_memory) }
    note("there's no memory yet, so this run starts from the reports alone")
    return Memory()
  }

  if options.first_run {
    fail Failure.wrong_option("memory/memory.json exists already, so leave out --first-run")
  }

  json.decode_saved<Memory>(saved) catch e {
    fail Failure.invalid_input("memory/memory.json is damaged: {e}")
  }
}

fn save_memory(folder: Path, memory: Memory) {
  claim if succeeds {
    any io.save(_, saved, _) returned _ { saved == json.encode(memory).bytes }
  }

  io.save("{folder}/memory/memory.json", json.encode(memory)) catch e {
    fail Failure.write_failed("no work list, since the memory wasn't saved: {e.unquoted()}")
  }
}

fn print_briefing(briefing: Briefing, as_json: Bool) {
  claim before io.write_stdout(output) {
    if as_json {
      output.strip_suffix("\n") is some(line) and json.spells(line, briefing)
    } else {
      output == briefing.text().bytes
    }
  }

  claim if succeeds { io.write_stdout returned _ }

  text = if as_json { "{json.encode(briefing)}\n" } else { briefing.text() }
  io.write_stdout(text) catch e { fail Failure.write_failed("the output is incomplete: {e}") }
}

fn scope_of(setup: Site, memory: Memory, troubles: Incidents, today: Date) -> reports.Scope {
  claim report_rules.is_wide_enough(result, setup, memory) and result.today == today
  claim every package in troubles.blamed_packages() { result.packages.has(package) }

  var packages = memory.packages()
  for patch in setup.patches { packages.add(patch.package) }
  packages.extend(troubles.blamed_packages())
  reports.Scope { servers: setup.servers(), packages, today }
}

fn take_in_reports(folder: Path, setup: Site, today: Date, edit memory: Memory) {
  claim memory_rules.keeps(old memory, memory)
  claim memory_rules.have_same_orders(old memory, memory, today)

  troubles = read_input(folder, "incidents.csv", text => incidents.parse(text))
  scope = scope_of(setup, memory, troubles, today)
  installed = read_input(folder, "installed.csv", text => reports.parse(text, scope))
  for warning in installed.warnings { note("installed.csv: {warning}") }

  installed.take_in(edit memory)
  troubles.take_in(setup, today, edit memory) catch e {
    fail Failure.invalid_input("incidents.csv: {e.message}")
  }
}

fn run(options: Options) {
  // A work list is printed only once the memory of it has been saved.
  claim before print_briefing(_, _) { options.dry_run or save_memory returned _ }
  claim before print_briefing(_, as_json) { as_json == options.json }
  claim if succeeds { print_briefing returned _ }
  claim never uses Stdout except [print_briefing]

  // It decides once, and what it prints and what it saves are those decisions, for that same night.
  claim plan.decide.calls.size <= 1
  claim before plan.decide(_, _, night) { options.date is none or options.date == night }
  claim before print_briefing(briefing, _) {
    last plan.decide(planned, facts, night) returned decisions
      and briefing.night == night
      and briefing.shows(planned, facts, decisions)
  }

  claim before save_memory(_, saved) {
    last plan.decide(_, _, night) returned decisions
      and memory_rules.records(saved, decisions, night)
  }

  // Each version that the list sends a server to is known from then on, so it may be blamed.
  claim before print_briefing(briefing, _) {
    options.dry_run
      or (last save_memory(_, saved) returned _ and every item in briefing.work {
        if item.to is some(version) { memory_rules.knows(saved, item.package, version) }
      })
  }

  // Only a first run starts a memory from nothing, and it does so only where none was found.
  claim before save_memory(_, _) {
    if options.first_run {
      last read_memory returned none
    } else {
      last read_memory returned some(_)
    }
  }

  // What earlier runs have saved counts in the decisions, and is passed on to later runs.
  claim before plan.decide(_, facts, _) {
    last load_memory returned loaded and memory_rules.keeps(loaded, facts)
  }

  claim before save_memory(_, saved) {
    last load_memory returned loaded and memory_rules.keeps(loaded, saved)
  }

  // It starts from the places that the day's earlier runs gave out, and adds just its own to them.
  claim before plan.decide(_, facts, night) {
    last load_memory returned loaded and memory_rules.have_same_orders(loaded, facts, night)
  }

  claim before save_memory(_, saved) {
    last plan.decide(_, facts, night) returned decisions
      and memory_rules.adds_orders(facts, saved, decisions, night)
  }

  // It decides by site.json and by what the day's reports have made of the memory, and saves that.
  claim before plan.decide(planned, _, _) {
    last site.parse returned parsed and identical(parsed, planned)
  }

  claim before plan.decide(planned, facts, night) {
    last load_memory returned loaded
      and last reports.parse returned installed
      and installed.account_for(loaded, facts)
      and installed.scope.today == night
      and report_rules.is_wide_enough(installed.scope, planned, loaded)
      and (every each in facts.blames { installed.scope.packages.has(each.package) })
      and last incidents.parse returned troubles
      and troubles.account_for(loaded, facts)
  }

  claim before plan.decide(_, facts, night) {
    last load_memory returned loaded and memory_rules.tracks_open_mornings(loaded, facts, night)
  }

  claim before save_memory(_, saved) {
    last plan.decide(_, facts, _) returned _
      and memory_rules.have_same_facts(facts, saved)
      and memory_rules.keeps(facts, saved)
  }

  // All that it decides by is read once its wait for other runs is over.
  claim before plan.decide(_, _, _) {
    options.dry_run
      or (lock_memory returned _ and after lock_memory(_, _) returned _ {
        read_input(name: "site.json") returned _
          and read_input(name: "installed.csv") returned _
          and read_input(name: "incidents.csv") returned _
          and site.parse returned _
          and load_memory returned _
          and (options.date is not none or local_date returned _)
      })
  }

  claim never uses io.save except [save_memory]
  claim if options.dry_run { io.save never called and io.make_folders never called }

  folder = options.folder.path()
  _lock = if options.dry_run { none } else { some(lock_memory(folder, options.first_run)) }
  setup = read_site(folder)
  today = options.date else local_date()
  var memory = load_memory(folder, options)
  if memory.latest_report() is some(latest) and latest > today {
    fail Failure.invalid_input("can't plan for {today}: the memory has reports from {latest}")
  }

  take_in_reports(folder, setup, today, edit memory)
  decisions = plan.decide(setup, memory, today)
  briefing = Briefing(setup, memory, decisions, today)
  if options.dry_run {
    note("this is a dry run, so don't work from this list")
  } else {
    plan.remember(edit memory, decisions, today)
    save_memory(folder, memory)
  }

  print_briefing(briefing, options.json)
}

fn main() -> u8 {
  options = cli.read<Options>("patchwaves") catch e { return cli.report(e) }
  run(options) catch failure {
    message = match failure {
      :invalid_input(text) | :read_failed(text) | :wrong_option(text) | :write_failed(text) => text
    }

    return io.report(exit_code(failure), "patchwaves: {system.unquoted_line(message)}")
  }

  0
}

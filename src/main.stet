// patchwaves [--date DATE] [--dry-run] [--first-run] [--json] FOLDER
//
// The only module that reads files and prints. The rest of the program works on plain values.
must only panic explicitly

import cli
import io
import json
import system
import time { Date }
import zone
import ./briefing { Briefing }
import ./incidents { Incidents }
import ./memory { Memory }
import ./memory_rules
import ./plan { Decision }
import ./report_rules
import ./reports
import ./site { Invalid, Site }

// Reads site.json, installed.csv and incidents.csv in FOLDER, updates the memory in FOLDER/memory,
// and prints tonight's work list with a reason for every hold.
data Options {
  folder: cli.File,
  date: Date?,      // the day to plan for, in place of today
  dry_run: Bool,    // show the plan, but remember nothing
  first_run: Bool,  // start a memory, on the very first morning only
  json: Bool,       // print JSON, for the program that does the installing
}

Options is cli.Cli { folder as "FOLDER", date as "--date DATE" }

// The ways that a run can fail. Each one holds the message for the user.
type Failure = invalid_input(Text) | read_failed(Text) | wrong_option(Text) | write_failed(Text)

table exit_code(failure: Failure) -> u8 {
  :invalid_input(_) => 1
  :read_failed(_)   => 2
  :wrong_option(_)  => 2
  :write_failed(_)  => 3
}

const no_memory = "there's no memory/memory.json: restore the backup, "
  + "or use --first-run if this really is the first morning"

fn local_date() -> Date {
  local = zone.local(system.time_zone()) catch e { fail Failure.read_failed("{e}") }
  local.to_local(Clock.now()).date
}

fn read_input<T: Owned>(folder: Path, name: Str, parse: fn(Str) -> T fails Invalid) -> T {
  contents = io.read("{folder}/{name}") catch e { fail Failure.read_failed("{e.unquoted()}") }
  text = contents.utf8() else fail Failure.invalid_input("{name}: it isn't UTF-8 text")
  parse(text) catch e { fail Failure.invalid_input("{name}: {e.message}") }
}

fn read_site(folder: Path) -> Site { read_input(folder, "site.json", text => site.parse(text)) }

fn read_incidents(folder: Path) -> Incidents {
  read_input(folder, "incidents.csv", text => incidents.parse(text))
}

fn note(message: Str) {
  io.print_error("patchwaves: {system.unquoted_line(message)}")
}

// Runs take turns, so that each one sees what the one before it saved.
fn lock_memory(folder: Path, is_first_run: Bool) -> io.Lock {
  {
    if is_first_run { io.make_folders("{folder}/memory") }
    io.lock("{folder}/memory/")
  } catch e {
    if e.reason is :missing and not is_first_run { fail Failure.read_failed(no_memory) }
    fail Failure.write_failed("can't lock the memory: {e.unquoted()}")
  }
}

// Returns none only if the file is missing.
fn read_memory(folder: Path) -> List<u8>? {
  io.read("{folder}/memory/memory.json") catch e {
    if e.reason is not :missing { fail Failure.read_failed("{e.unquoted()}") }
    return none
  }
}

fn load_memory(folder: Path, options: Options) -> Memory {
  saved = read_memory(folder) else {
    if not options.first_run and not options.dry_run { fail Failure.read_failed(no_memory) }
    note("there's no memory yet, so this run starts from the reports alone")
    return Memory()
  }

  if options.first_run {
    fail Failure.wrong_option("memory/memory.json exists already, so leave out --first-run")
  }

  json.decode_saved<Memory>(saved) catch e {
    fail Failure.invalid_input("memory/memory.json is damaged: {e}")
  }
}

fn save_memory(folder: Path, memory: Memory) {
  claim if succeeds {
    any io.save(_, saved, _) returned _ { saved == json.encode(memory).bytes }
  }

  io.save("{folder}/memory/memory.json", json.encode(memory)) catch e {
    fail Failure.write_failed("no work list, since the memory wasn't saved: {e.unquoted()}")
  }
}

fn print_briefing(briefing: Briefing, as_json: Bool) {
  claim before io.write_stdout(output) {
    if as_json {
      output.strip_suffix("\n") is some(line) and json.spells(line, briefing)
    } else {
      output == briefing.text().bytes
    }
  }

  claim if succeeds { io.write_stdout returned _ }

  text = if as_json { "{json.encode(briefing)}\n" } else { briefing.text() }
  io.write_stdout(text) catch e { fail Failure.write_failed("the output is incomplete: {e}") }
}

fn scope_of(site: Site, memory: Memory, incidents: Incidents, today: Date) -> reports.Scope {
  claim report_rules.is_wide_enough(result, site, memory) and result.today == today
  claim every package in incidents.blamed_packages() { result.packages.has(package) }

  var packages = memory.packages()
  for patch in site.patches { packages.add(patch.package) }
  packages.extend(incidents.blamed_packages())
  reports.Scope { servers: site.servers(), packages, today }
}

fn take_in_csv_files(folder: Path, site: Site, today: Date, edit memory: Memory) {
  claim memory_rules.keeps(old memory, memory)
  claim memory_rules.have_same_orders(old memory, memory, today)

  incidents = read_incidents(folder)
  scope = scope_of(site, memory, incidents, today)
  installed = read_input(folder, "installed.csv", text => reports.parse(text, scope))
  for warning in installed.warnings { note("installed.csv: {warning}") }

  installed.take_in(edit memory)
  incidents.take_in(site, today, edit memory) catch e {
    fail Failure.invalid_input("incidents.csv: {e.message}")
  }
}

// All that the decisions go by. The memory has taken in the two CSV files.
data Facts { site: Site, memory: Memory, today: Date }

fn read_facts(folder: Path, options: Options) -> Facts {
  // They're read afresh, from the three files and the clock.
  claim if succeeds {
    read_input(name: "site.json") returned _
      and read_input(name: "installed.csv") returned _
      and read_input(name: "incidents.csv") returned _
      and (if options.date is some(date) { result.today == date } else { local_date returned _ })
      and last site.parse returned parsed
      and identical(parsed, result.site)
  }

  // What earlier runs have saved still counts, down to the places that they gave out for tonight.
  claim if succeeds {
    last load_memory returned loaded
      and memory_rules.keeps(loaded, result.memory)
      and memory_rules.have_same_orders(loaded, result.memory, result.today)
  }

  // The memory gains what installed.csv says of each server and package that matters.
  claim if succeeds {
    last load_memory returned loaded
      and last reports.parse returned installed
      and installed.account_for(loaded, result.memory)
      and installed.scope.today == result.today
      and report_rules.is_wide_enough(installed.scope, result.site, loaded)
      and every blame in result.memory.blames { installed.scope.packages.has(blame.package) }
  }

  // It gains what incidents.csv says, and this morning for each incident that's open.
  claim if succeeds {
    last load_memory returned loaded
      and last incidents.parse returned parsed
      and parsed.account_for(loaded, result.memory)
      and memory_rules.tracks_open_mornings(loaded, result.memory, result.today)
  }

  site = read_site(folder)
  today = options.date else local_date()
  var memory = load_memory(folder, options)
  if memory.latest_report() is some(latest) and latest > today {
    fail Failure.invalid_input("can't plan for {today}: the memory has reports from {latest}")
  }

  take_in_csv_files(folder, site, today, edit memory)
  Facts { site, memory, today }
}

fn save_list(folder: Path, take facts: Facts, decisions: [Decision]) {
  // It saves the memory that the decisions went by, with nothing lost and just their orders added.
  claim before save_memory(_, saved) {
    memory_rules.keeps(facts.memory, saved)
      and memory_rules.have_same_facts(facts.memory, saved)
      and memory_rules.records(saved, decisions, facts.today)
      and memory_rules.adds_orders(facts.memory, saved, decisions, facts.today)
  }

  var memory = take facts.memory
  plan.remember(edit memory, decisions, facts.today)
  save_memory(folder, memory)
}

fn run(options: Options) {
  // It decides once, by facts that it reads when its wait for other runs is over.
  claim lock_memory.calls.size <= 1 and read_facts.calls.size <= 1 and plan.decide.calls.size <= 1
  claim before read_facts(_, given) {
    identical(given, options) and (options.dry_run or lock_memory returned _)
  }

  claim before plan.decide(site, memory, today) {
    last read_facts returned facts and identical(facts, Facts { site, memory, today })
  }

  // It saves those decisions, unless it's a dry run. Only a first run starts a memory from nothing,
  // and it does so only where none was found.
  claim never uses io.save except [save_memory]
  claim never uses save_memory except [save_list]
  claim if options.dry_run { io.save never called and io.make_folders never called }
  claim before save_list(_, facts, decisions) {
    (last read_facts returned found and identical(found, facts))
      and (last plan.decide returned decided and identical(decided, decisions))
  }

  claim before save_memory(_, _) {
    last read_memory returned found and (found is none) == options.first_run
  }

  // It prints those decisions, and only once it has saved a memory that knows where they lead.
  claim never uses Stdout except [print_briefing]
  claim if succeeds { print_briefing returned _ }
  claim before print_briefing(briefing, as_json) {
    as_json == options.json
      and last read_facts returned facts
      and last plan.decide returned decisions
      and briefing.night == facts.today
      and briefing.shows(facts.site, facts.memory, decisions)
      and (options.dry_run
        or (last save_memory(_, saved) returned _ and briefing.is_known_to(saved)))
  }

  folder = options.folder.path()
  _lock = if options.dry_run {
    none
  } else {
    // A wrong folder or site is refused before anything is made or waited for.
    _ = read_site(folder)
    some(lock_memory(folder, options.first_run))
  }

  facts = read_facts(folder, options)
  decisions = plan.decide(facts.site, facts.memory, facts.today)
  briefing = Briefing(facts.site, facts.memory, decisions, facts.today)
  if options.dry_run {
    note("this is a dry run, so don't work from this list")
  } else {
    save_list(folder, facts, decisions)
  }

  print_briefing(briefing, options.json)
}

fn main() -> u8 {
  options = cli.read<Options>("patchwaves") catch e { return cli.report(e) }
  run(options) catch failure {
    message = match failure {
      :invalid_input(text) | :read_failed(text) | :wrong_option(text) | :write_failed(text) => text
    }

    return io.report(exit_code(failure), "patchwaves: {system.unquoted_line(message)}")
  }

  0
}

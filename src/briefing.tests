import ./fixtures { blame, election, march, report, ssl, town }
import ./memory { Trouble, Blame }
import ./site { Fallback, Name }

fn text_on(site: Site, memory: Memory, day: Int) -> Text {
  Briefing(site, memory, plan.decide(site, memory, march(day)), march(day)).text()
}

test "the briefing has the work, each patch's progress and a reason for every hold" {
  var memory = Memory()
  report(edit memory, "t1", "2", [1, 2])
  report(edit memory, "t2 i1 r1 r2", "1", [2])
  expect text_on(town(), memory, 2) == """
    Work list for the night of 2026-03-02
      t2  test  install  ssl  1 -> 2

    Patches
      ssl 2 advances in the group test
        1 of 2 clean days: t1
        not confirmed: t2

    Holds
      install ssl 2 on i1, r1, r2: the group test hasn't finished with it

    """

  silent = text_on(town(), memory, 3)
  expect silent.contains("ssl 2 waits in the group test")
  expect silent.contains("install ssl 2 on t2: no report of this package today")
}

test "a patch is complete once the last group has waited too" {
  var memory = Memory()
  report(edit memory, "t1 t2 i1", "2", [1, 2, 3])
  report(edit memory, "r1 r2", "2", [3])
  expect text_on(town(), memory, 3).contains("0 of 1 clean days: r1, r2")

  report(edit memory, "r1 r2", "2", [4])
  expect text_on(town(), memory, 4) == """
    Work list for the night of 2026-03-04
      none

    Patches
      ssl 2 is complete

    Holds
      none

    """
}

test "a revision replaces the withdrawn version in the first group, and the others go back" {
  var memory = Memory()
  report(edit memory, "t1 t2 i1", "1", [1])
  report(edit memory, "t1 t2 i1 r1", "2", [2])
  report(edit memory, "r2", "1", [2])
  blame(edit memory, "i1")
  revised = Site { ..town(), patches: [ssl("2.1")] }
  expect text_on(revised, memory, 2) == """
    Work list for the night of 2026-03-02
      i1  internal   roll back  ssl  2 -> 1
      r1  residents  roll back  ssl  2 -> unknown
      t1  test       install    ssl  2 -> 2.1
      t2  test       install    ssl  2 -> 2.1

    Patches
      ssl 2.1 advances in the group test
        not confirmed: t1, t2
      ssl 2 is withdrawn because of incident A

    Holds
      install ssl 2.1 on i1, r1, r2: the group test hasn't finished with it

    """

  expect text_on(Site { ..revised, freezes: [election(1, 8)] }, memory, 2).contains(
    "roll back ssl 2 on t1, t2, i1, r1: frozen for the election, through the night of 2026-03-08"
  )
}

test "a rollback skips an earlier version that was withdrawn too" {
  var memory = Memory()
  for day in 0..=3 { report(edit memory, "t1", "{day}", [day + 1]) }
  blame(edit memory, "t1")
  memory.note_blame(Blame { package: "ssl", version: "3", incident: "B", server: "t1" })
  expect text_on(town(), memory, 4).contains("t1  test  roll back  ssl  3 -> 1\n")
}

test "a rollback goes to the version that the server had last, whenever its report came" {
  var memory = Memory()
  report(edit memory, "t1", "2", [4])
  for day in each([1, 2, 3], [3, 2, 1], [2, 3, 1]) { report(edit memory, "t1", "1.{day}", [day]) }
  blame(edit memory, "t1")
  expect text_on(town(), memory, 4).contains("t1  test  roll back  ssl  2 -> 1.3\n")
}

fn falling_back_to(version: Str) -> Site {
  Site { ..town(), fallbacks: [Fallback { package: "ssl", version }] }
}

// Returns the rollbacks on March 4, as in "t1 2 -> 1".
fn rollbacks(site: Site, memory: Memory) -> List<Text> {
  Briefing(site, memory, plan.decide(site, memory, march(4)), march(4)).work
    .filter(each => each.action is :roll_back)
    .map(each => "{each.server} {each.from} -> {each.to else "unknown"}")
}

// Version 2 is withdrawn. t1 had version 1 before it, and r1 has had nothing else.
fn recalled() -> Memory {
  var memory = Memory()
  report(edit memory, "t1", "1", [1])
  report(edit memory, "t1 r1", "2", [4])
  blame(edit memory, "t1")
  memory
}

test "a rollback goes to an older fallback, in every group and whatever the server had before" {
  version = each("0.9", "1", "1.10", "2~rc1")
  expect rollbacks(falling_back_to(version), recalled())
    == ["r1 2 -> {version}", "t1 2 -> {version}"]
}

test "a fallback that isn't older, or is for another package, has no effect" {
  (package, version) =
    each(("ssl", "2"), ("ssl", "02"), ("ssl", "10"), ("ssl", "1:0"), ("db", "0.9"), ("SSL", "0.9"))
  site = Site { ..town(), fallbacks: [Fallback { package, version }] }
  expect rollbacks(site, recalled()) == ["r1 2 -> unknown", "t1 2 -> 1"]
}

test "a fallback is judged for each rollback, even on one server" {
  var memory = recalled()
  memory.note_sent("t1", "ssl", "4", march(4))
  memory.note_blame(Blame { package: "ssl", version: "4", incident: "B", server: "t1" })
  expect rollbacks(falling_back_to("3"), memory) == ["r1 2 -> unknown", "t1 2 -> 1", "t1 4 -> 3"]
}

test "a fallback doesn't bring a withdrawn version back" {
  var memory = recalled()
  memory.note_blame(Blame { package: "db", version: "1.5", incident: "B", server: "t2" })
  expect rollbacks(falling_back_to("1.5"), memory) == ["r1 2 -> 1.5", "t1 2 -> 1.5"]
  memory.note_blame(Blame { package: "ssl", version: "1.5", incident: "C", server: "t2" })
  expect rollbacks(falling_back_to("1.5"), memory) == ["r1 2 -> unknown", "t1 2 -> 1"]
}

test "a fallback is passed over on a server that had it only in a replaced row" {
  var memory = recalled()
  report(edit memory, "t1", "1.5", [4])
  report(edit memory, "t1", "2", [4])
  expect rollbacks(falling_back_to("1.5"), memory) == ["r1 2 -> 1.5", "t1 2 -> 1"]

  report(edit memory, "t1", "1.5", [2])
  report(edit memory, "t1", "1.6", [3])
  expect rollbacks(falling_back_to("1.5"), memory) == ["r1 2 -> 1.5", "t1 2 -> 1.5"]
}

// Version 1.5 is both the fallback and the patch, which the residents' servers may not take.
fn revised_to_the_fallback() -> Site {
  servers: Set<Name>? = each(none, some(Set.of(["t1", "t2", "i1"])))
  Site { ..falling_back_to("1.5"), patches: [Patch { ..ssl("1.5"), servers }] }
}

// Version 2 is withdrawn, and r1 still has it. The earlier groups have finished with 1.5.
fn nearly_recalled() -> Memory {
  var memory = Memory()
  report(edit memory, "t1 t2 i1", "1.5", [2, 3, 4])
  report(edit memory, "r1", "1", [1])
  report(edit memory, "r1", "2", [4])
  blame(edit memory, "r1")
  memory
}

test "a fallback that's also the patch waits for every earlier group" {
  site = revised_to_the_fallback()
  expect rollbacks(site, recalled()) == ["r1 2 -> unknown", "t1 2 -> 1.5"]

  var memory = nearly_recalled()
  expect rollbacks(site, memory) == ["r1 2 -> 1.5"]
  report(edit memory, "i1", "1", [4])
  expect rollbacks(site, memory) == ["r1 2 -> 1"]
}

test "an open incident stops a fallback just if it holds that version as a patch" {
  site = revised_to_the_fallback()
  var memory = nearly_recalled()
  memory.note_incident("r1", "B", :open)
  expect rollbacks(site, memory) == ["r1 2 -> 1.5"]

  report(edit memory, "r2", "1.5", [4])
  memory.note_incident("r2", "C", :open)
  expect rollbacks(site, memory) == ["r1 2 -> 1"]
  expect rollbacks(falling_back_to("1.5"), memory) == ["r1 2 -> 1.5"]
}

test "an open incident stops a fallback that's the patch in the first group too" {
  var memory = recalled()
  report(edit memory, "t2", "1.5", [4])
  memory.note_incident("t2", "B", :open)
  expect rollbacks(revised_to_the_fallback(), memory) == ["r1 2 -> unknown", "t1 2 -> 1"]
}

test "a server that last had the patch's version goes back to it, as it would with no fallback" {
  var memory = recalled()
  report(edit memory, "r1", "1.5", [2])
  expect rollbacks(revised_to_the_fallback(), memory) == ["r1 2 -> 1.5", "t1 2 -> 1.5"]
}

test "a server's progress names the incident that set it back" {
  var memory = Memory()
  report(edit memory, "t1 t2", "2", [2, 3])
  memory.note_incident("t1", "A", :resolved(march(1)))
  memory.note_incident("t2", "B", :resolved(march(1)))
  memory.note_incident("t2", "C", each(Trouble.open, Trouble.resolved(march(3))))
  expect text_on(town(), memory, 3)
    .contains("    1 of 2 clean days: t1\n    0 of 2 clean days since incident C: t2\n")
}

// With so few names, holds often differ in just one part.
type Word = x | y
data Sample { server: Word, action: Action, package: Word, version: Word, detail: Word }

// Returns the lines under a heading, without their indent.
fn lines_under(heading: Str, text: Str) -> List<Text> {
  part = text.split_text("\n\n").first_where(each => each.starts_with(heading))
    else panic("no such part")
  part.lines()[1..].map(line => Text(line.trim())).filter(line => line != "none")
}

test "the text has each job and each hold once, with its own reason" (samples: List<Sample>) {
  var work = List<Work>(), holds = List<Hold>(), jobs = List<Text>(), held = List<Text>()
  for each in samples {
    (server, package, version, detail) =
      (each.server.name, each.package.name, each.version.name, each.detail.name)
    action = each.action
    work.push(Work { server, group: "g", action, package, from: version, to: detail })
    holds.push(Hold { server, action, package, version, reason: detail })

    words = action.name.replace("_", " ")
    jobs.push("{server} g {words} {package} {version} -> {detail}")
    held.push("{words} {package} {version} on {server}: {detail}")
  }

  text = Briefing { night: march(1), work, patches: [], holds }.text()
  expect lines_under("Work list", text).map(line => line.words().list().join(" ")) == jobs

  var shown = List<Text>()
  for line in lines_under("Holds", text) {
    (job, some(rest)) = line.cut_text(" on ") else panic("a hold names its servers")
    (servers, some(reason)) = rest.cut_text(": ") else panic("a hold has a reason")
    for server in servers.split_text(", ") { shown.push("{job} on {server}: {reason}") }
  }

  expect shown.sorted() == held.sorted()
}

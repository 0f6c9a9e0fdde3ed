import ./fixtures { blame, election, march, report, ssl, town }
import ./memory { Trouble, Withdrawal }

fn text_on(site: Site, memory: Memory, day: Int) -> Text {
  Briefing(site, memory, plan.decide(site, memory, march(day)), march(day)).text()
}

test "the briefing has the work, each patch's progress and a reason for every hold" {
  var memory = Memory()
  report(edit memory, "t1", "2", [1, 2])
  report(edit memory, "t2 i1 r1 r2", "1", [2])
  expect text_on(town(), memory, 2) == """
    Work list for the night of 2026-03-02
      t2  test  install  ssl  1 -> 2

    Patches
      ssl 2 advances in the group test
        1 of 2 clean days: t1
        not confirmed: t2

    Holds
      install ssl 2 on i1, r1, r2: the group test hasn't finished with it

    """

  silent = text_on(town(), memory, 3)
  expect silent.contains("ssl 2 waits in the group test")
  expect silent.contains("install ssl 2 on t2: no report of this package today")
}

test "a patch is complete once the last group has waited too" {
  var memory = Memory()
  report(edit memory, "t1 t2 i1", "2", [1, 2, 3])
  report(edit memory, "r1 r2", "2", [3])
  expect text_on(town(), memory, 3).contains("0 of 1 clean days: r1, r2")

  report(edit memory, "r1 r2", "2", [4])
  expect text_on(town(), memory, 4) == """
    Work list for the night of 2026-03-04
      none

    Patches
      ssl 2 is complete

    Holds
      none

    """
}

test "a revision replaces the withdrawn version in the first group, and the others go back" {
  var memory = Memory()
  report(edit memory, "t1 t2 i1", "1", [1])
  report(edit memory, "t1 t2 i1 r1", "2", [2])
  report(edit memory, "r2", "1", [2])
  blame(edit memory, "i1")
  revised = Site { ..town(), patches: [ssl("2.1")] }
  expect text_on(revised, memory, 2) == """
    Work list for the night of 2026-03-02
      i1  internal   roll back  ssl  2 -> 1
      r1  residents  roll back  ssl  2 -> unknown
      t1  test       install    ssl  2 -> 2.1
      t2  test       install    ssl  2 -> 2.1

    Patches
      ssl 2.1 advances in the group test
        not confirmed: t1, t2
      ssl 2 is withdrawn because of incident A

    Holds
      install ssl 2.1 on i1, r1, r2: the group test hasn't finished with it

    """

  expect text_on(Site { ..revised, freezes: [election(1, 8)] }, memory, 2).contains(
    "roll back ssl 2 on t1, t2, i1, r1: frozen for the election, through the night of 2026-03-08"
  )
}

test "a rollback skips an earlier version that was withdrawn too" {
  var memory = Memory()
  for day in 0..=3 { report(edit memory, "t1", "{day}", [day + 1]) }
  blame(edit memory, "t1")
  memory.withdraw(Withdrawal { package: "ssl", version: "3", incident: "B", server: "t1" })
  expect text_on(town(), memory, 4).contains("t1  test  roll back  ssl  3 -> 1\n")
}

test "a rollback goes to the version that the server had last, whenever its report came" {
  var memory = Memory()
  report(edit memory, "t1", "2", [4])
  for day in each([1, 2, 3], [3, 2, 1], [2, 3, 1]) { report(edit memory, "t1", "1.{day}", [day]) }
  blame(edit memory, "t1")
  expect text_on(town(), memory, 4).contains("t1  test  roll back  ssl  2 -> 1.3\n")
}

test "a server's progress names the incident that set it back" {
  var memory = Memory()
  report(edit memory, "t1 t2", "2", [2, 3])
  memory.note_incident("t1", "A", :resolved(march(1)))
  memory.note_incident("t2", "B", :resolved(march(1)))
  memory.note_incident("t2", "C", each(Trouble.open, Trouble.resolved(march(3))))
  expect text_on(town(), memory, 3)
    .contains("    1 of 2 clean days: t1\n    0 of 2 clean days since incident C: t2\n")
}

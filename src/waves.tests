import ./fixtures { march, report, ssl, town }

fn wave_of(memory: Memory, patch: Patch) -> Wave? { current_wave(town(), memory, patch) }

test "a group has finished only when its last server has" {
  var memory = Memory()
  report(edit memory, "t1", "2", [1, 2, 3])
  report(edit memory, "t2", "1", [1, 2, 3])
  expect wave_of(memory, ssl("2"))
    == Wave { group: 0, stragglers: [Straggler { server: "t2", clean_days: none }] }

  report(edit memory, "t2", "2", [4, 6])
  expect wave_of(memory, ssl("2"))
    == Wave { group: 0, stragglers: [Straggler { server: "t2", clean_days: 1 }] }

  report(edit memory, "t2", "2", [7])
  expect wave_of(memory, ssl("2"))?.group == 1
}

test "a revised patch starts again with the first group" {
  var memory = Memory()
  report(edit memory, "t1 t2 i1 r1 r2", "2", [1, 2, 3])
  expect wave_of(memory, ssl("2")) is none
  expect wave_of(memory, ssl("2.1"))?.group == 0
}

test "a later group that was patched by hand doesn't excuse an earlier one" {
  var memory = Memory()
  report(edit memory, "i1 r1", "2", [1, 2, 3])
  expect wave_of(memory, ssl("2"))?.group == 0
}

test "only the servers that take the patch are waited for" {
  var memory = Memory()
  report(edit memory, "t1", "2", [1, 2, 3])
  expect wave_of(memory, Patch { ..ssl("2"), servers: Set.of(["t1", "r2"]) })
    == Wave { group: 2, stragglers: [Straggler { server: "r2", clean_days: none }] }
}

test "the wait starts again after an incident, however late it's reported" {
  var memory = Memory()
  report(edit memory, "t1", "2", [2, 3, 4, 5, 7])
  memory.note_incident("t1", "A", :resolved(march(1)))
  expect clean_days(memory, "t1", ssl("2")) == 4
  memory.note_incident("t1", "B", :open)
  expect clean_days(memory, "t1", ssl("2")) == 0
  memory.note_incident("t1", "B", :resolved(march(4)))
  memory.note_incident("t1", "C", :resolved(march(3)))
  expect clean_days(memory, "t1", ssl("2")) == 2
}

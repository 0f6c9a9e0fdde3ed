// Keeps count of the servers that get installations in each window tonight.
import time { Date }
import ./memory { Memory }
import ./memory_rules
import ./window_rules
import ./windows { Windows }

pub type Places {
  pub readonly windows: read Windows,
  pub readonly holders: List<Set<Text>>,  // by the window's position
}
  claim @holders.size == @windows.site.windows.size

// A server keeps the place that an earlier run gave it today, in the window that it has now.
pub fn Places.new(windows: Windows, memory: Memory, today: Date) -> Places {
  claim identical(result.windows, windows)
  claim every at, servers in result.holders {
    every server: Text {
      servers.has(server)
        == (window_rules.window_of(windows.site, server) == at
          and memory_rules.had_place(memory, server, today))
    }
  }

  var places = Places { windows, holders: List.filled(windows.site.windows.size, Set<Text>()) }
  for server, log in memory.servers {
    invariant identical(places.windows, windows)
    invariant every at, servers in places.holders {
      every other: Text {
        servers.has(other)
          == (not _rest.has(other)
            and window_rules.window_of(windows.site, other) == at
            and memory_rules.had_place(memory, other, today))
      }
    }

    if windows.of_server(server) is not none and log.was_sent_any(today) { places.give(server) }
  }

  places
}

// Returns the server's window if that has no place for it.
pub fn Places.full_window(self, server: Str) -> Size? {
  claim (result is not none) == window_rules.is_shut_out(@windows.site, @holders, server)
  claim if result is some(at) { window_rules.window_of(@windows.site, server) == at }

  at = try @windows.of_server(server)
  limit = try @windows.site.windows[at].max_servers
  if @holders[at].size < limit or @holders[at].has(server) { none } else { at }
}

// A server takes one place however often it's given one, and none if it has no window.
pub fn Places.give(edit self, server: Str) {
  claim identical(@windows, old @windows)
  claim window_rules.gives_place(@windows.site, old @holders, @holders, server)

  if @windows.of_server(server) is some(at) { @holders[at].add(server) }
}

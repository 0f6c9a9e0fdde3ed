// Keeps count of the servers that get installations in each window tonight.
import time { Date }
import ./memory { Memory }
import ./windows { Windows }

pub type Places {
  pub readonly windows: read Windows,
  pub readonly holders: List<Set<Text>>,  // by the window's position
}

// A server keeps the place that an earlier run gave it today, in the window that it has now.
pub fn Places.new(windows: Windows, memory: Memory, today: Date) -> Places {
  var places = Places { windows, holders: List.filled(windows.site.windows.size, Set<Text>()) }
  for server, log in memory.servers {
    if windows.of_server(server) is not none and log.was_sent_any(today) { places.give(server) }
  }

  places
}

// Returns the server's window if that has no place for it.
pub fn Places.full_window(self, server: Str) -> Size? {
  at = try @windows.of_server(server)
  limit = try @windows.site.windows[at].max_servers
  if @holders[at].size < limit or @holders[at].has(server) { none } else { at }
}

// A server takes one place however often it's given one, and none if it has no window.
pub fn Places.give(edit self, server: Str) {
  if @windows.of_server(server) is some(at) { @holders[at].add(server) }
}

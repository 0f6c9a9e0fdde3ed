// Terms for the claims on what gets into the memory, and on what has to stay there. Nothing here
// runs, and days are counted by their numbers.
import time { Date }
import ./memory { Memory }
import ./rules

// Nothing is forgotten that keeps a withdrawn patch off, a suspected one held or partners apart.
pub spec fn keeps(earlier: Memory, later: Memory) -> Bool {
  (every each in earlier.withdrawals { later.withdrawals.has(each) })
    and (every server: Text, night: Date {
      if rules.was_listed(earlier, server, night) { rules.was_listed(later, server, night) }
    })
    and every server: Text, package: Text, version: Text {
      if rules.was_given(earlier, server, package, version) {
        rules.was_given(later, server, package, version)
      }
    }
}

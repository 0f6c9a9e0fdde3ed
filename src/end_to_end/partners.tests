// Servers that back each other up.
import server/scenarios
import ../main { with_tool }
import ./folder { SiteFile, morning, village, write_site }

test "a second run on the same day doesn't list the partner of a server that the first one did"
    with scenarios {
  with_tool(() => {
    write_site(SiteFile { ..village, backups: [`["r1", "r2"]`] })
    _ = morning(1, "2 1 1")
    _ = morning(2, "2 1 1")
    expect morning(3, "2 1 1") == "r1"
    expect morning(3, "2 2 1") == ""
    expect morning(4, "2 2 1") == "r2"
  })
}

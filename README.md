# patchwaves

Moves software updates through successive groups of servers, and advances only after each group has run them without trouble for long enough.

Run it each morning. It reads the installed versions and the incident reports, updates its memory of how long each patch has run cleanly, and prints tonight's work list with a reason for every hold. It installs nothing itself.

## Try it
    stet build
    tmp/main example --date 2026-09-07 --dry-run

```
Work list for the night of 2026-09-07
  mail-1    internal  install    openssl  3.0.14 -> 3.0.15
  test-web  test      roll back  nginx    1.26.2 -> 1.26.1

Patches
  openssl 3.0.15 advances in the group internal
    not confirmed: mail-1, mail-2
  postgresql 15.8 waits in the group residents
    not confirmed: register
  nginx 1.26.2 is withdrawn because of incident INC-317

Holds
  install openssl 3.0.15 on mail-2: its backup mail-1 has been listed for tonight
  install openssl 3.0.15 on portal-1, portal-2, register: the group internal hasn't finished with it
  install postgresql 15.8 on register: frozen for election week, through the night of 2026-09-13
```

The command is `patchwaves [--date DATE] [--dry-run] [--first-run] [--json] FOLDER`. Without `--date`, it plans for today in the machine's time zone. `--dry-run` remembers nothing, so don't work from its list. `--json` prints the same briefing as one object, with `night`, `work`, `patches` and `holds`.

Use `--first-run` on the very first morning, to start the memory. Without it, a run that finds no memory/memory.json is refused, unless it's a dry run: restore the backup. With it, any run that does find that file is refused, so it can't be left in the daily job. A first run that's refused for its input can be repeated.

Runs take turns, apart from dry runs, and one stays open until its output has been read. A run that has waited for another goes by all three files as they stand when its wait is over.

It exits with 0 once it has printed a briefing, even one with holds. It exits with 1 if a file's contents are wrong, 2 if a file can't be read, the memory is missing or an option is wrong, and 3 if the memory or the output can't be written. Warnings go to standard error.

## The folder
[example/](example) has the three files that you supply, all in UTF-8. The CSV files may use commas or semicolons, and may have more columns. They may hold just what's new, or keep growing. Each run reads them whole, so cut a large one back now and then: four weeks of 5,000 servers and 40 packages take about 6 seconds and 1.5 GB.

**site.json** has your decisions:

| Field | Each entry has |
|-|-|
| `groups`, in the order that patches take | `name`, `wait_days` and `servers` |
| `patches` | `package` and `version`. It's for all servers unless it lists `servers`, of which one has to be in the first group. It won't replace a newer version unless it has `"allows_downgrade": true`. To revise a patch, change its version. |
| `backups`, optional | The names of two servers that back each other up, or of a larger cluster |
| `freezes`, optional | `name`, `first_night` and `last_night`. It's for all groups unless it lists `groups`. It holds rollbacks too, for a person to decide, unless it has `"allows_rollbacks": true`. A night has the date on which it begins, so to protect the small hours of Monday, begin on Sunday. |
| `windows`, optional | `name`, `nights`, and `groups`, `servers` or both. It may have `weeks` and `max_servers`. See [Maintenance windows](#maintenance-windows). |
| `fallbacks`, optional | `package` and `version`. See [Where a rollback goes](#where-a-rollback-goes). |

**installed.csv** has the columns `date,server,package,version`, with a row each morning for each package on each server.

If a later run has another version for the date of a server's newest report of a package, that row is *replaced*, whether it was wrong or the server was changed that day. It no longer counts for a rollback's target, though the version's rows from other days do. If it has none, that server isn't rolled back to it, even if `fallbacks` names it. For everything else the server still counts as having had that version, and the wait starts again. Correcting an older row doesn't have this effect, so a rollback may still go to the version that it had.

**incidents.csv** has `id,server,status,closed,package,version`, with a row for each incident and server. If there are none, it has just the header.

| Status | What it does |
|-|-|
| `open` | Holds that server, its partners, and every patch that the server has had or was sent |
| `resolved`, with a date in `closed` | Ends the hold. The server's waiting periods start again from that date, or from the last morning on which a run had the incident open there, whichever is later. |
| `unrelated` | Ends the hold, and costs no days |
| `caused_by_patch`, with `package` and `version` | Withdraws that version for good, and lists a rollback for each server that may have it |

A morning counts as open even if the incident was only remembered, but not in a dry run. A corrected `closed` is followed, though never to before that morning. If no run ever had the incident open, `closed` is believed, so a date that's mistyped as too early can still end that wait.

A `resolved` row with both a `package` and a `version` is refused, unless that version is withdrawn, already or by any row of the file. Mark it `caused_by_patch`, or empty the two fields.

A file is also refused if it would newly withdraw a version, and every server that it's blamed on has *moved on*: a saved list sent the server an installation of the package's current patch, its newest report shows that patch, and the patch isn't withdrawn, already or by this file. A server that got the patch by hand hasn't moved on. **Other wrong versions are believed** if they're known at all, and a withdrawal can't be undone, so check the version first.

To withdraw an older version on purpose, add a `caused_by_patch` row for a server that hasn't moved on, such as one that still runs that version. If there's none, take the package's patch out of site.json for one run that isn't a dry run, and then put it back. Its clean days are kept.

The command writes only in **memory/**. Back that folder up, since it has the clean days and the withdrawals.

## How a patch moves
The report that first shows the new version is day 0, and each later day with a report adds one. With `"wait_days": 3`, a patch that's confirmed on Friday reaches the next group on Monday night, if no report is missing. Every server that takes the patch in the earlier groups has to have finished its wait.

A server gets a patch only if it has reported that package today, its partners have reported today, and none of them has an open incident. Partners take turns. [NOTES.md](NOTES.md) has the finer rules.

## Maintenance windows
```json
"windows": [
  {"name": "portals", "groups": ["residents"], "nights": ["tue", "thu"], "max_servers": 20},
  {"name": "registry", "servers": ["register"], "nights": ["sat"], "weeks": [2]}
]
```

A server's window is the one that names it, or else the one that names its group. It gets installations only on that window's nights, and with no window, any night will do. A window lifts no other hold, and rollbacks ignore it.

- `nights` lists any of `mon`, `tue`, `wed`, `thu`, `fri`, `sat` and `sun`. A night has the day on which it begins.
- `weeks`, from 1 to 5, keeps only those occurrences in the month. So the registry is open on the second Saturday.
- `max_servers`, 1 or more, is how many of the window's servers get installations in one night. A server takes one *place* for all its patches, and keeps it however often the command is run that day. Rollbacks and dry runs use none.

The holds read `outside the window NAME, next open on DATE` and `the window NAME is full, next open on DATE`. DATE is the window's first night after tonight on which no freeze covers the server's group, and it doesn't promise a place. If there's no such night up to 9999-12-31, the reason ends before the comma.

A site is refused if two windows have one name, or name the same server or group. So is a window with an unknown group, server or night, an empty list, a number out of range, or neither groups nor servers.

## Where a rollback goes
```json
"fallbacks": [{"package": "nginx", "version": "1.26.1"}]
```

A rollback of that package goes to the named version, in every group, whether or not the server has run it before. Each rollback is judged by itself, and the entry is passed over if its version:
- isn't older than the one that's taken off,
- has been withdrawn too,
- was on that server only in a replaced row, or
- is the package's current patch, while an earlier group hasn't finished with that or an open incident holds it. This goes for servers that don't take the patch too.

Where no entry applies, a rollback goes to the last version that the server reported and that isn't withdrawn. If there's none, the text says `unknown`, and the JSON has no `to`.

An entry changes only the target. A rollback still ends with a report of any other version. Entries aren't remembered, so a change takes effect in the next run, even on the same day. They may name any package, also one that isn't a patch.

Any version that a rollback on a saved list went to may be blamed, even after its entry is changed or removed, and is then withdrawn as usual. It counts as sent for no other purpose. Dry runs, held rollbacks and lists from builds that didn't remember this don't count.

A site is refused if two entries have one package. So is an entry with a missing or unknown field, or with a package or version that a patch couldn't have.

## What's proved, and what's tested
The proofs begin at the parsed site, rows and memory, and end at the briefing and the memory that are handed over to be written. They cover the runs that get that far. Their terms are in src/rules.stet and src/memory_rules.stet.

**A rollback doesn't count as an installation here.** It isn't held for earlier groups, for a window, or for an incident with the version that it goes to. Nor does that version count as *sent*, as an installation's does.

A server *may have* a version if that's the last one it reported, or if it was sent it and hasn't reported that package on a later day. It's *silent* if it has no report from today. It's *broken* if it has an open incident, or may have the version that caused one there.

Proved of the night's decisions, for any site and any memory:
- An installation is listed only if, in every earlier group, each server that takes the patch has that very version and enough clean days with it. So a revised patch starts again.
- The clean days are exactly those on which the memory has a report of that version, after its confirmation and after both the closing date and the last open morning of each of the server's resolved incidents. No day counts twice, and a server with an open incident has none.
- An installation is listed only if the server has reported that package today and has no open incident, and none of its partners is silent or broken. It replaces a newer version only if the patch allows that.
- No server is listed while a partner is broken, unless it's broken too.
- No listed server has a partner on the list, or among the servers remembered from that day's earlier runs.
- Nothing is listed in a frozen group, apart from rollbacks that the freeze allows.
- An installation is listed only on a night of its server's window.
- If the list gives a server a new place, its window has at most `max_servers` servers with an installation tonight, counting those remembered from that day's earlier runs. A window is called full only if at least that many have one, and the held server isn't among them.
- No installation of a patch is listed while an incident is open on a server that has had that version, or was sent it.
- A withdrawn version is never installed. Each of the site's servers that may have it is listed for a rollback, held, or given another version that night.
- A rollback goes to the version that `fallbacks` names if that's older than the one that's taken off, isn't withdrawn, wasn't on the server only in a replaced row, and isn't a patch that an earlier group hasn't finished with or that an open incident holds. Otherwise it goes to the last reported version that isn't withdrawn, or to `unknown` if there's none.
- A rollback puts a patch on only if the earlier groups have finished with it and no open incident holds it, or if it's the last version that this server reported and that isn't withdrawn.
- A rollback never goes to a withdrawn version, or to one that the memory has only from that server's replaced rows.
- Every server that needs a patch is either listed or held, and there's no job that isn't needed.
- The reason for each hold is true, so a job is listed as soon as none applies. A window's next night is the first that's open and unfrozen for the server's group. A full window is the reason only if no other applies, and never holds a rollback.

Proved of the memory:
- A day is credited only to the server, package and version of a row with that date, and never from a future row.
- A package is *followed* if it's a patch, has a withdrawn version or is in the memory already. Each of its rows takes effect, however late, unless it's from an unknown server or dated in the future. The server then counts as having had that version, and no other version's wait reaches back to that day.
- To find the last reported version, a rollback dates each one by its newest row that wasn't replaced, and leaves out any that has no such row. Dates in the saved memory are believed, even from an older build that kept replaced rows.
- A server counts as last heard on the newest day that it has had a row for, in whatever order they come, and leaving out future ones.
- Each row of incidents.csv is remembered as its status says. No other incident changes, and nothing else is withdrawn.
- The incidents are taken in only if every version that a `resolved` row names is withdrawn.
- A version is newly withdrawn only if it's blamed on a server that hasn't moved on, as far as the memory shows. One from an older build doesn't show the installations that were already confirmed.
- Each run notes its date for every incident that's open, with or without a row. That last open morning never goes back, and is kept until the incident is `unrelated` or `caused_by_patch`.
- A withdrawal, a night's list, and the versions that each server had and was sent are never forgotten. Nor is a version that a saved list went to.
- The check for an unknown version passes just those that are a patch, are withdrawn, were on a server or were on a saved list, as far as the memory shows.

Proved of a run:
- It decides once, by the site and by the saved memory with the two files taken in.
- Unless it's a dry run, it reads the three files, the memory and today's date after it has asked for its turn and got it. That this keeps other runs out is only tested.
- With `--json`, the work and the holds that it prints are exactly those decisions, for that night. The plain text is made from the same briefing, but that it shows each job and hold correctly is only tested.
- It prints only after it has saved a memory that has each listed server and each version sent. A dry run saves nothing.
- The memory that it saves knows every version that its list goes to, by an installation or a rollback.
- The places that earlier runs gave out for that night count in its decisions, and are saved again together with its own.
- Without `--first-run`, it saves a memory only if it has read one. With it, it saves one only if it found none.

Proved of the program's own code: no index, sum or conversion in it can crash the command, whatever is in the files. It does stop if something under "Checked on every run" fails.

Only tested:
- Parsing the three files, refusing the wrong ones, the exit codes, and finding today's date.
- Telling a missing memory from a damaged or unreadable one.
- That the saved memory reads back the same, also from its earlier layouts, and survives a crash, a power loss, a failing disk and two runs at once.
- That no day is lost which should count, and that a server which was sent a version may have it until it next reports. The proofs rule out counting too many days, but not too few.
- That a run for another date, in between, doesn't free a night's places.
- Which partner goes first, who gets a window's places, which of several true reasons is given, and that a rollout comes to an end.
- That `fallbacks` changes nothing but the targets, and leaves no trace in the memory but the versions that listed rollbacks went to.
- That nothing but a listed installation makes a server count as sent a patch, and that a held rollback makes no version known.
- That the memory notes a replaced row's version, which is what keeps an entry in `fallbacks` from sending that server there.
- Which of two versions a rollback goes to if both were last reported on the same day.
- Which of two versions is newer. The proofs about downgrades and fallbacks take that as given.
- The wording of the reasons, the section on patches, and the layout of the text.
- Speed: a morning with 5,000 servers and 40 patches takes about a second. Past incidents, versions and freezes don't multiply that time, and nor do a window for each server, a freeze until 9999-12-31 or 60,000 fallbacks.

Whole briefings are also compared with a plain model, on generated sites and weeks. Those have clusters, repeated runs, late, missing and corrected rows, growing files, changes by hand, freezes, windows whose servers and limits change, fallbacks that change, and incidents that are misdated, corrected, reopened or put down to any version. The model also says which runs are refused.

Checked on every run: that the names in site.json and incidents.csv and the versions of followed packages are printable, no wait is negative, no freeze ends before it begins, a window's numbers are in range, the days in the saved memory are in order, and a listed server is in a group and has reported the package that it's sent.

# patchwaves

patchwaves plans a data center's software updates. It moves each patch through successive groups of servers, such as test machines, internal services and then the systems that residents use. A patch advances only after each group has run it without trouble for long enough.

You run it each morning. It reads the installed versions and the incident reports, updates its memory of how long each patch has run cleanly, and prints tonight's work list with a reason for every hold. It installs nothing itself.

## The first two mornings
Build the program with `stet build`, which writes it to tmp/main. It works on a folder with three files: site.json has your groups and patches, installed.csv has what the servers report, and incidents.csv has the incidents. Copy the [example](example) to a new folder, and start its memory with `--first-run`:

```console
$ mkdir tmp/center
$ cp example/site.json example/installed.csv example/incidents.csv tmp/center
$ tmp/main tmp/center --date 2026-09-07 --first-run
patchwaves: there's no memory yet, so this run starts from the reports alone
Work list for the night of 2026-09-07
  mail-1    internal  install    openssl  3.0.14 -> 3.0.15
  test-web  test      roll back  nginx    1.26.2 -> 1.26.1

Patches
  openssl 3.0.15 advances in the group internal
    not confirmed: mail-1, mail-2
  postgresql 15.8 waits in the group residents
    not confirmed: register
  nginx 1.26.2 is withdrawn because of incident INC-317

Holds
  install openssl 3.0.15 on mail-2: its backup mail-1 has been listed for tonight
  install openssl 3.0.15 on portal-1, portal-2, register: the group internal hasn't finished with it
  install postgresql 15.8 on register: frozen for election week, through the night of 2026-09-13
```

The test group has run openssl 3.0.15 for three clean days, so it goes to mail-1 tonight, while mail-2 stays up as its backup. An incident was put down to nginx 1.26.2, so that comes off test-web.

On the next morning, the new reports show that both jobs were done. The memory has the earlier days, so the file needs only the new rows. From now on, leave out `--first-run`:

```console
$ cp example/next-morning.csv tmp/center/installed.csv
$ tmp/main tmp/center --date 2026-09-08
Work list for the night of 2026-09-08
  mail-2  internal  install  openssl  3.0.14 -> 3.0.15

Patches
  openssl 3.0.15 advances in the group internal
    0 of 2 clean days: mail-1
    not confirmed: mail-2
  postgresql 15.8 waits in the group residents
    not confirmed: register
  nginx 1.26.2 is withdrawn because of incident INC-317

Holds
  install openssl 3.0.15 on portal-1, portal-2, register: the group internal hasn't finished with it
  install postgresql 15.8 on register: frozen for election week, through the night of 2026-09-13
```

## The daily job
1. Export today's versions to installed.csv, and the incidents to incidents.csv. Make sure that both exports have finished.
2. Run `patchwaves FOLDER`, where `patchwaves` is the program that you built.
3. Read the holds, and carry out the work list that night.
4. Back up FOLDER/memory, which has the clean days and the withdrawals. The command writes nowhere else.

| Option | What it does |
|-|-|
| `--date DATE` | It plans for that day, and not for today in the machine's time zone. |
| `--json` | It prints the same briefing as one object, with `night`, `work`, `patches` and `holds`. |
| `--dry-run` | It shows the plan but remembers nothing, so don't work from its list. |
| `--first-run` | It starts the memory, on the very first morning. It's refused if memory/memory.json exists, so it can't be left in the daily job. A first run that's refused for its input can be repeated. |

Any other run that finds no memory is refused, unless it's a dry run. If that happens, restore the backup.

The command exits with 0 once it has printed a briefing, even one with holds. It exits with 1 if a file's contents are wrong, 2 if a file can't be read, the memory is missing or an option is wrong, and 3 if the memory or the output can't be written. Warnings go to standard error.

You may run it several times a day. Runs take turns, apart from dry runs, and one stays open until its output has been read. A run that has waited for another goes by all three files as they stand when its wait is over.

## The three files
All three are in UTF-8. The CSV files may use commas or semicolons, and may have more columns. They may hold just what's new, or keep growing. Each run reads them whole, so cut a large one back now and then: four weeks of 5,000 servers and 40 packages take about 6 seconds and 1.5 GB.

**site.json** has your decisions:

| Field | Each entry has |
|-|-|
| `groups`, in the order that patches take | `name`, `wait_days` and `servers` |
| `patches` | `package` and `version`. It's for all servers unless it lists `servers`, of which one has to be in the first group. It won't replace a newer version unless it has `"allows_downgrade": true`. To revise a patch, change its version. |
| `backups`, optional | The names of two servers that back each other up, or of a larger cluster |
| `freezes`, optional | `name`, `first_night` and `last_night`. It's for all groups unless it lists `groups`. It holds rollbacks too, for a person to decide, unless it has `"allows_rollbacks": true`. A night has the date on which it begins, so to protect the small hours of Monday, begin on Sunday. |
| `windows`, optional | `name`, `nights`, and `groups`, `servers` or both. It may have `weeks` and `max_servers`. See [Maintenance windows](#maintenance-windows). |
| `fallbacks`, optional | `package` and `version`. See [Where a rollback goes](#where-a-rollback-goes). |

**installed.csv** has the columns `date,server,package,version`, with a row each morning for each package on each server.

**incidents.csv** has `id,server,status,closed,package,version`, with a row for each incident and server. If there are none, it has just the header.

| Status | What it does |
|-|-|
| `open` | Holds that server, its partners, and every patch that the server has had or was sent |
| `resolved`, with a date in `closed` | Ends the hold. The server's waiting periods start again from that date, or from the last morning on which a run had the incident open there, whichever is later. |
| `unrelated` | Ends the hold, and costs no days |
| `caused_by_patch`, with `package` and `version` | Withdraws that version for good, and lists a rollback for each server that may have it |

A `caused_by_patch` row is called a *blame*. **A withdrawal can't be undone,** and most wrong versions are believed, so check the version first.

## Limits
The command believes its files, and gives no warning in any of these cases.

**Damaged or stale files**
- **A cut-off last row of installed.csv is believed.** If 2.5 is cut to 2, the patch 2.0 is listed although it's a downgrade. Have the export write to another name, and rename the file when it's complete. If it has happened, run the command again with the whole file.
- **A memory.json of just `{}` passes for a memory.** The clean days are then lost, and a withdrawn patch is listed again unless its blame is still in incidents.csv. Never write that file by hand. Restore the backup, and take withdrawn versions out of `patches`.
- **A stale installed.csv can take down the only partner that's running.** If one partner has fallen silent, the other's rollback is held. But with no rows from today, both count as silent, and that rollback may be listed. Check that the file has today's rows before you run the command. An open incident on the server that's down keeps the hold too.

**Silent and broken servers**
- **A patch that silences every server goes on being sent.** If a window spreads a group over several nights, the next servers are listed although the earlier ones never reported again, unless they're partners. Look into each server that's held for having no report, and open an incident on it, which holds the patch everywhere.
- **Two broken partners never get the revised patch if they have no version to go back to.** It's held on each because of the other, while they take turns with a rollback to `unknown`, and the later groups wait. Name a version in `fallbacks`, or repair one of them by hand.

**Rollbacks**
- **One server can get two targets in one night.** That takes a server that may have either of two withdrawn versions, and a fallback that lies between them, as in `2.0 -> 1.0` and `3.0 -> 2.5`. Do only the job for the version that it really has, or name a fallback that's older than both.
- **A server that never got a patch can be downgraded.** If a server with 1.0 is listed for 2.0, and that's withdrawn before it next reports, its rollback goes to the fallback, even if that's 0.5. Skip a rollback if the server doesn't have the version that's to come off. The next day's report ends the job.
- **A word such as `removed` counts as a newer version.** You can report one to end the rollback of a package that was uninstalled, but a revised patch is then held on that server, and the later groups wait. Leave the server out of the patch's `servers`.

**Time and space**
- **Many old blames make every morning slow.** With 5,000 servers, 50,000 `caused_by_patch` rows take about 5 seconds, against under one, and twice as many take four times as long or more. Take such rows out of incidents.csv once a run that isn't a dry run has read them. Their versions stay withdrawn.
- **Days without a report make the memory grow.** With 5,000 servers that report 40 unchanged packages on weekdays only, memory.json grows from 28 MB to 455 MB in a year, and a morning then takes about 4 seconds and 1.4 GB. Have the servers report on every day, including weekends. Cutting back the CSV files doesn't help.

## The finer rules
[NOTES.md](NOTES.md) has the rules that must always hold, and the details that aren't here.

### How a patch moves
The report that first shows the new version is day 0, and each later day with a report adds one. With `"wait_days": 3`, a patch that's confirmed on Friday reaches the next group on Monday night, if no report is missing. Every server that takes the patch in the earlier groups has to have finished its wait.

A server gets a patch only if it has reported that package today, its partners have reported today, and none of them has an open incident. Partners take turns.

### Corrected rows
If a later run has another version for the date of a server's newest report of a package, that row is *replaced*, whether it was wrong or the server was changed that day. It no longer counts for a rollback's target, though the version's rows from other days do. If it has none, that server isn't rolled back to it, even if `fallbacks` names it. For everything else the server still counts as having had that version, and the wait starts again. Correcting an older row doesn't have this effect, so a rollback may still go to the version that it had.

### Closing an incident, and blaming a version
An incident counts as open on a morning even if it was only remembered, but not in a dry run. A corrected `closed` is followed, though never to before the last such morning. If no run ever had the incident open, `closed` is believed, so a date that's mistyped as too early can still end that wait.

A `resolved` row with both a `package` and a `version` is refused, unless that version is withdrawn, already or by any row of the file. Mark it `caused_by_patch`, or empty the two fields.

A file is also refused if it would newly withdraw a version, and every server that it's blamed on has *moved on*: a saved list sent the server an installation of the package's current patch, its newest report shows that patch, and the patch isn't withdrawn, already or by this file. A server that got the patch by hand hasn't moved on. Other wrong versions are believed if they're known at all.

To withdraw an older version on purpose, add a `caused_by_patch` row for a server that hasn't moved on, such as one that still runs that version. If there's none, take the package's patch out of site.json for one run that isn't a dry run, and then put it back. Its clean days are kept.

### Maintenance windows
```json
"windows": [
  {"name": "portals", "groups": ["residents"], "nights": ["tue", "thu"], "max_servers": 20},
  {"name": "registry", "servers": ["register"], "nights": ["sat"], "weeks": [2]}
]
```

A server's window is the one that names it, or else the one that names its group. It gets installations only on that window's nights, and with no window, any night will do. A window lifts no other hold, and rollbacks ignore it.

- `nights` lists any of `mon`, `tue`, `wed`, `thu`, `fri`, `sat` and `sun`. A night has the day on which it begins.
- `weeks`, from 1 to 5, keeps only those occurrences in the month. So the registry is open on the second Saturday.
- `max_servers`, 1 or more, is how many of the window's servers get installations in one night. A server takes one *place* for all its patches, and keeps it however often the command is run that day. Rollbacks and dry runs use none.

The holds read `outside the window NAME, next open on DATE` and `the window NAME is full, next open on DATE`. DATE is the window's first night after tonight on which no freeze covers the server's group, and it doesn't promise a place. If there's no such night up to 9999-12-31, the reason ends before the comma.

A site is refused if two windows have one name, or name the same server or group. So is a window with an unknown group, server or night, an empty list, a number out of range, or neither groups nor servers.

### Where a rollback goes
```json
"fallbacks": [{"package": "nginx", "version": "1.26.1"}]
```

A rollback of that package goes to the named version, in every group, whether or not the server has run it before. Each rollback is judged by itself, and the entry is passed over if its version:
- isn't older than the one that's taken off,
- has been withdrawn too,
- was on that server only in a replaced row, or
- is the package's current patch, while an earlier group hasn't finished with that or an open incident holds it. This goes for servers that don't take the patch too.

Where no entry applies, a rollback goes to the last version that the server reported and that isn't withdrawn. If there's none, the text says `unknown`, and the JSON has no `to`.

An entry changes only the target. A rollback still ends with a report of any other version. Entries aren't remembered, so a change takes effect in the next run, even on the same day. They may name any package, also one that isn't a patch.

Any version that a rollback on a saved list went to may be blamed, even after its entry is changed or removed, and is then withdrawn as usual. It counts as sent for no other purpose. Dry runs, held rollbacks and lists from builds that didn't remember this don't count.

A site is refused if two entries have one package. So is an entry with a missing or unknown field, or with a package or version that a patch couldn't have.

## What's proved, and what's tested
These promises are proved, for any site and any memory:
1. **No installation skips the wait.** One is listed only if, in every earlier group, each server that takes the patch has that very version and enough clean days with it. So a revised patch starts again.
2. **Partners never share a night.** No listed server has a partner on the list, or among the servers remembered from that day's earlier runs.
3. **Freezes and windows are kept.** Nothing is listed in a frozen group, apart from rollbacks that the freeze allows. An installation is listed only on a night of its server's window.
4. **Trouble stops a patch.** It isn't installed while an incident is open on a server that has had it or was sent it. A withdrawn version is never installed, and no rollback goes to one.
5. **No server is forgotten.** Each one that needs a patch is either listed, or held for a reason that's true.
6. **A list is printed only after the memory of it has been saved,** unless it's a dry run, which saves nothing.

The proofs begin at the parsed site, rows and memory, and end at the briefing and the memory that are handed over to be written. They cover the runs that get that far. So reading the files, saving safely and laying out the text are only tested.

**A rollback doesn't count as an installation here.** It isn't held for earlier groups, for a window, or for an incident with the version that it goes to. Nor does that version count as *sent*, as an installation's does.

### What's only tested
- Tests cover parsing the three files, refusing a wrong site.json or installed.csv, which mistake a message names, the exit codes and finding today's date.
- They check that a missing memory is told from a damaged or unreadable one. They check that a saved one reads back the same, also from its earlier layouts, and survives a crash, a power loss, a failing disk and two runs at once.
- The proofs rule out counting too many days, but not too few. So it's only tested that no day is lost, and that a server which was sent a version may have it until it next reports.
- Which partner goes first, who gets a window's places, which of several true reasons is given, and that a rollout comes to an end are only tested. So is that a run for another date, in between, doesn't free a night's places.
- Tests check that `fallbacks` changes nothing but the targets, and leaves no trace in the memory but the versions that listed rollbacks went to. They check that only a listed installation counts as sent, and that a held rollback makes no version known.
- They also check that the memory notes a replaced row's version, which keeps a fallback from sending that server there, and where a rollback goes if two versions were last reported on the same day.
- Which of two versions is newer is only tested. The proofs about downgrades and fallbacks take that as given.
- So are the wording of the reasons, the section on patches, and that the text shows each job and hold correctly.
- Scripts run the built program with 5,000 servers and 40 patches, for which a morning takes about a second. A window for each server, a freeze until 9999-12-31 or 60,000 fallbacks don't multiply that time. Nor do resolved or unrelated incidents, earlier versions, past freezes or 2,000 blames, on a site of 2,000 servers. For many more blames, see [Limits](#limits).

Whole briefings are also compared with a plain model, on generated sites and weeks. Those have clusters, repeated runs, late, missing and corrected rows, growing files, changes by hand, freezes, windows whose servers and limits change, fallbacks that change, and incidents that are misdated, corrected, reopened or put down to any version. The model also says which runs are refused.

### What else is proved
A server *may have* a version if that's the last one it reported, or if it was sent it and hasn't reported that package on a later day. It's *silent* if it has no report from today. It's *broken* if it has an open incident, or may have the version that caused one there.

**Clean days.** They're exactly the days on which the memory has a report of that version, after its confirmation and after both the closing date and the last open morning of each of the server's resolved incidents. No day counts twice, and a server with an open incident has none.

**The work list.** An installation is listed only if the server has reported that package today and has no open incident, and none of its partners is silent or broken. It replaces a newer version only if the patch allows that. No server is listed while a partner is broken, unless it's broken too. There's no job that isn't needed, and a job is listed as soon as no reason for a hold applies.

**Windows.** If the list gives a server a new place, its window has at most `max_servers` servers with an installation tonight, counting those remembered from that day's earlier runs. A window is called full only if at least that many have one, and the held server isn't among them. That's the reason only if no other applies, and it never holds a rollback. A window's next night is the first that's open and unfrozen for the server's group.

**Rollbacks.** Each of the site's servers that may have a withdrawn version is listed for a rollback, held, or given another version that night. A listed rollback's target is the one that [Where a rollback goes](#where-a-rollback-goes) describes. It's never a version that the memory has only from that server's replaced rows. It's a patch only if the earlier groups have finished with that and no open incident holds it, or if it's the last version that this server reported and that isn't withdrawn.

**The rows of installed.csv.** A day is credited only to the server, package and version of a row with that date, and never from a future row. If a package is a patch, has a withdrawn version or is in the memory already, each of its rows takes effect, however late, unless it's from an unknown server or dated in the future. The server then counts as having had that version, and no other version's wait reaches back to that day. A server counts as last heard on the newest day that it has had a row for, leaving out future ones. A rollback dates each version by its newest row that wasn't replaced, and leaves out any that has no such row. Dates in the saved memory are believed, even from an older build that kept replaced rows.

**The rows of incidents.csv.** Once parsed, they're refused in just these cases, and the memory is then left as it was:
- A row that isn't `unrelated` names an unknown server, lacks a field that its status needs, or is resolved on a day in the future.
- A row blames a version that, as far as the memory shows, isn't a patch or withdrawn, and wasn't on a server or on a saved list.
- A `resolved` row names a version that isn't withdrawn, already or by this file.
- A version would be newly withdrawn, though the memory shows that every server it's blamed on has moved on. A memory from an older build doesn't show the installations that were already confirmed.

Otherwise each row is remembered as its status says, no other incident changes, and nothing else is withdrawn. Each run notes its date for every incident that's open, with or without a row. That last open morning never goes back, and is kept until the incident is `unrelated` or `caused_by_patch`.

**The memory.** A withdrawal, a night's list, and the versions that each server had and was sent are never forgotten. Nor is a version that a saved list went to, by an installation or a rollback. The places that earlier runs gave out for a night count in a run's decisions, and are saved again together with its own. Without `--first-run`, a run saves a memory only if it has read one, and with it, only if it found none.

**A run.** It decides once, by the site and by the saved memory with the two CSV files taken in. Unless it's a dry run, it reads the three files, the memory and today's date after it has asked for its turn and got it. That this keeps other runs out is only tested. With `--json`, the work and the holds that it prints are exactly its decisions for that night, and the plain text is made from the same briefing.

**Crashes.** No index, sum or conversion in the program's own code can crash the command, whatever is in the files. Some things are checked on every run instead, and stop it if they fail. The names in site.json and incidents.csv and the versions that are remembered have to be printable, no wait may be negative, no freeze may end before it begins, a window's numbers have to be in range, and the days in the saved memory have to be in order. A listed server has to be in a group, and one that's sent a package or has moved on has to have reported it.

## Finding your way in the code
src/main.stet reads the files and prints. reports.stet and incidents.stet bring the memory in memory.stet up to date, plan.stet makes the night's decisions, and briefing.stet shows them. The claims stand at the top of their functions, and their terms are in rules.stet and the files whose names end in _rules.

Each module's tests are beside it. Those in src/end_to_end/ run the whole command, with a file for each subject, and the plain model is src/model.tests. The scripts in test/ run the built program. To check everything, run `stet prove --thorough`, and then `stet test --thorough --scripts`.

# patchwaves

Moves software updates through successive groups of servers, and advances only after each group has run them without trouble for long enough.

Run it each morning. It reads the installed versions and the incident reports, updates its memory of how long each patch has run cleanly, and prints tonight's work list with a reason for every hold. It installs nothing itself.

## Try it
    stet build
    tmp/main example --date 2026-09-07 --dry-run

```
Work list for the night of 2026-09-07
  mail-1    internal  install    openssl  3.0.14 -> 3.0.15
  test-web  test      roll back  nginx    1.26.2 -> 1.26.1

Patches
  openssl 3.0.15 advances in the group internal
    not confirmed: mail-1, mail-2
  postgresql 15.8 waits in the group residents
    not confirmed: register
  nginx 1.26.2 is withdrawn because of incident INC-317

Holds
  install openssl 3.0.15 on mail-2: its backup mail-1 has been listed for tonight
  install openssl 3.0.15 on portal-1, portal-2, register: the group internal hasn't finished with it
  install postgresql 15.8 on register: frozen for election week, through the night of 2026-09-13
```

The command is `patchwaves [--date DATE] [--dry-run] [--json] FOLDER`. Without `--date`, it plans for today in the machine's time zone. `--dry-run` remembers nothing, so don't work from its list. `--json` prints the same briefing as one object, with `night`, `work`, `patches` and `holds`.

It exits with 0 once it has printed a briefing, even one with holds. It exits with 1 if a file's contents are wrong, 2 if a file can't be read or an option is wrong, and 3 if the memory or the output can't be written. Warnings go to standard error.

## The folder
[example/](example) has the three files that you supply, all in UTF-8. The CSV files may use commas or semicolons, and may have more columns. They may hold just what's new, or keep growing.

**site.json** has your decisions:

| Field | Each entry has |
|-|-|
| `groups`, in the order that patches take | `name`, `wait_days` and `servers` |
| `patches` | `package` and `version`. It's for all servers unless it lists `servers`, of which one has to be in the first group. It won't replace a newer version unless it has `"allows_downgrade": true`. To revise a patch, change its version. |
| `backups`, optional | The names of two servers that back each other up, or of a larger cluster |
| `freezes`, optional | `name`, `first_night` and `last_night`. It's for all groups unless it lists `groups`. It stops rollbacks too, unless it has `"allows_rollbacks": true`. |

**installed.csv** has the columns `date,server,package,version`, with a row each morning for each package on each server.

**incidents.csv** has `id,server,status,closed,package,version`, with a row for each incident and server. If there are none, it has just the header.

| Status | What it does |
|-|-|
| `open` | Holds that server, its partners, and every patch that the server has had or was sent |
| `resolved`, with a date in `closed` | Ends the hold. The server's waiting periods start again from that date. |
| `unrelated` | Ends the hold, and costs no days |
| `caused_by_patch`, with `package` and `version` | Withdraws that version for good, and lists a rollback for each server that may have it |

The command writes only in **memory/**. Back that folder up, since it has the clean days and the withdrawals.

## How a patch moves
The report that first shows the new version is day 0, and each later day with a report adds one. With `"wait_days": 3`, a patch that's confirmed on Friday reaches the next group on Monday night, if no report is missing. Every server that takes the patch in the earlier groups has to have finished its wait.

A server gets a patch only if it has reported that package today, its partners have reported today, and none of them has an open incident. Partners take turns. [NOTES.md](NOTES.md) has the finer rules.

## What's proved, and what's tested
Proved of the night's decisions, for any site and any memory:
- An installation is listed only if, in every earlier group, each server that takes the patch has that very version and enough clean days with it. So a revised patch starts again.
- Clean days are counted only from days on which the memory has a report of that version, after its confirmation and after the server's last resolved incident. No day counts twice, and a server with an open incident has none.
- No listed server has a partner on the list, or among the servers remembered from that day's earlier runs.
- Nothing is listed in a frozen group, apart from rollbacks that the freeze allows.
- A withdrawn version is neither installed nor rolled back to, and a withdrawal is never forgotten.
- No patch is installed while an incident is open on a server that was given it. Remembering who was given it is only tested.
- Every server that needs a patch is either listed or held with a reason. That it's the right reason is only tested.

It's also proved that a list is printed only after the memory has been saved, except in a dry run, which saves nothing.

Only tested:
- Reading the files into the site and the memory, and turning the decisions into text or JSON.
- That a patch does advance once it may, which servers are rolled back, the care for a silent or broken partner, and the order of versions. Generated weeks with mishaps are checked against a plain model of the first three.
- That the memory survives a crash, a power loss, a failing disk and two runs at once.
- Speed: a morning with 5,000 servers and 40 patches takes about a second.

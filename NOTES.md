# Notes
[README.md](README.md) explains the terms, such as a *place*, a *replaced* row and a server that has *moved on*.

## Rules that must always hold
1. A patch never reaches a group before every server that takes it in the earlier groups has run it cleanly for its group's waiting period. A revised patch starts again with the first group.
2. The waiting period starts at confirmed installation. A day without a report doesn't count, and no day counts twice.
3. Resolving an incident never makes a clean day of a morning on which a run had it open.
4. Two servers that back each other up never share a night's list, however often the command is run that day.
5. Nothing is installed during a freeze. That includes one that was saved while the run waited for another.
6. No installation is listed outside its server's window.
7. No server gets a place once its window is full, however often the command is run that day. A window is called full only if all its places have been given out.
8. Every server that still needs a patch is either on the work list or held with a reason.
9. A withdrawn patch is never installed again.
10. A rollback never goes to a withdrawn version, or to one that the server had only in a replaced row, whatever `fallbacks` names. Nor does an entry there send it to a version that isn't older than the one that's taken off, or to the current patch before the earlier groups have finished with that or while an open incident holds it.
11. An entry in `fallbacks` changes only where a rollback goes. The same jobs are listed and held, for the same reasons. Only a blame of that version can change later lists.
12. No version is newly withdrawn if every server that it's blamed on has moved on to the package's current patch.
13. No list is printed while a `resolved` row names a package and a version that isn't withdrawn.
14. A version that a saved list sends a server to is never refused as unknown.
15. No memory is saved from nothing without `--first-run`.

## Other rules

### Waiting
- Clean days go on counting during a freeze, and outside a window.
- A server that falls silent after its waiting period doesn't hold the patch, even after weeks. If it's down, that takes an incident report.
- A later group with no server for a patch is passed over. A patch is complete when the last group has finished its wait.
- If a server in an earlier group is added, changes its version or has an incident, the later groups wait for it again.
- A version that was installed by hand counts from its first report too, but never excuses an earlier group.

### The work list
- A job stays on the list, night after night, until a report shows that it was done. A server may have several jobs in one night.
- Servers take turns with their partners, and for a window's places, in one order. First come those with a rollback, of any package, which puts them first in line for their installations too. Then comes the one that was listed longest ago, and then the first in site.json's order of patches and servers. Rollbacks of different versions go in the order that those were withdrawn.
- A server that's only held takes no place, and doesn't keep its partners off the list.
- A server that was on one of a night's lists keeps its partners off that night's later lists, and keeps any place that it got, even if its job has since been dropped or the limit lowered. The place counts for the window that it has now, and for none if it has none or has left site.json. It lifts no hold, so tonight still has to be a night of that window.
- The reason `outside the window` comes after every other, except a backup that has been listed for tonight. `is full` is given only if no other reason applies, judging backups by the finished list.

### Rollbacks
- A rollback is left out if the revised patch is installed on that server that night, but not if the patch is held.
- A rollback needs no report from today. It waits for a partner that's worse off than its own server, where having an incident is worse than being silent. So a silent server, which may be the only one running, isn't rolled back while its partner has an incident, until it has one too.
- A server that a withdrawn patch broke counts as having an incident, for its partners and its rollback, until it reports another version.
- If a package was uninstalled, only a row with another version ends its rollback. Until then the job keeps the server's partners waiting.
- A server's last version that isn't withdrawn may be the current patch. Its rollback then goes there in any group, since the server has run it before.
- Until a server reports its rollback's target, it isn't rolled back from that version, and its open incident doesn't hold that version as a patch.

### Incidents
- An incident that drops out of incidents.csv keeps its last status.
- A known version may be blamed on any server. Being named in `fallbacks` doesn't make a version known.
- The package and version are ignored in an `open` or `unrelated` row, and in a `resolved` row that has just one of them.
- An incident that's `unrelated` or `caused_by_patch` has its open mornings forgotten, so it costs the server's other patches no days.
- An open morning counts even if its run had a `--date` that was mistyped as too late. Once that incident is resolved, its server earns no clean day until that date. To undo it, restore the memory, or mark the incident `unrelated` and report it again under a new id, in the same file.
- A server that was ever sent the current patch has moved on whenever its newest report of that package shows it, even if it was changed by hand in between or no longer takes the patch. A rollback to the patch's version doesn't count as sending it.

### The files
- In installed.csv, rows for unknown servers or future dates are skipped with a warning. Two versions of a package on one server and day are refused.
- Only packages that have been a patch, or were blamed for an incident, are remembered.
- A report that arrives after a newer one adds no day, so a backlog that's sent late delays the patch. If it shows another version during the wait, the wait starts again from the newest report. Either way, the server counts as having had that version on that date.
- A replaced row that's sent again counts as a new one.
- A window may repeat a name or a number within one of its lists, and may name both a group and one of its servers.
- Names are compared exactly, including their case. Versions are ordered by Debian's rules, only to prevent a downgrade and to judge an entry in `fallbacks`. So an entry for `1.02` isn't older than `1.2`, isn't withdrawn along with it, and doesn't wait as the patch `1.2` does.
- The three files may not be links that lead out of the folder. The folder itself and memory/ may be links.

### Runs
- A run for a date before the memory's newest report is refused.
- A run whose site.json is wrong as it starts is refused at once, without waiting for another run.
- The three files are read one after another once the wait is over. A change that's saved in those few seconds may be missed, so run the command again after one.

### Memories from older builds
- A server hasn't moved on if an older build had already seen it confirm the patch. Those builds forgot that they had sent it, so the server looks as if it got the patch by hand, and a blame of its previous version is believed until the package's next patch.
- A row that an older build replaced still counts, since its memory doesn't show that. So a rollback may still go to that version.
- An incident that's open in a memory from before open mornings were kept counts as open on the day of that memory's newest report.

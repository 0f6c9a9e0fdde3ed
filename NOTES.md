# Notes

## Open questions
- **Has a server moved on if an older build had already seen it confirm the patch?** No. Those builds forgot an order once it was confirmed, so the server looks as if it got the patch by hand, and a blame of its previous version is believed. That lasts until the package's next patch. The alternative is to count every server in such a memory as sent, which would refuse blames on servers that did get the patch by hand.

## Rules that must always hold
1. A patch never reaches a group before every server that takes it in the earlier groups has run it cleanly for its group's waiting period.
2. The waiting period starts at confirmed installation. A day without a report doesn't count, and no day counts twice.
3. Two servers that back each other up never share a night's list, however often the command is run that day.
4. A revised patch starts again with the first group.
5. Nothing is installed during a freeze. That includes one that was saved while the run waited for another.
6. A withdrawn patch is never installed again, not even by a rollback, and not even if `fallbacks` names it.
7. Every server that still needs a patch is either on the work list or held with a reason.
8. No memory is saved from nothing without `--first-run`.
9. Resolving an incident never makes a clean day of a morning on which a run had it open.
10. A rollback never goes to a version that the server had only in a replaced row, not even if `fallbacks` names it. So that server may go to another version than the rest, or to "unknown".
11. No installation is listed outside its server's window.
12. No server gets a place once its window is full, however often the command is run that day.
13. A window is called full only if all its places have been given out.
14. An entry in `fallbacks` changes only where a rollback goes. The same jobs are listed and held, for the same reasons. Only a blame of that version can change later lists.
15. An entry never sends a rollback to a version that isn't older than the one that's taken off.
16. No entry in `fallbacks` takes the current patch to a group before the earlier groups have finished with it.
17. No list is printed while a `resolved` row names a package and a version that isn't withdrawn.
18. No version is newly withdrawn if every server that it's blamed on has moved on to the package's current patch.
19. A version that a saved list sends a server to is never refused as unknown.

## Other rules
- A night has the date on which it begins. To protect the small hours of Monday, begin the freeze on Sunday.
- Clean days go on counting during a freeze, and outside a window.
- A withdrawn patch is rolled back during a freeze only if that freeze says `allows_rollbacks`. Otherwise the rollback is listed as held, for a person to decide.
- Only an incident that a person has put down to a patch withdraws it. An open incident holds the patch, and a resolved one starts the server's waiting period again.
- A server that falls silent after its waiting period doesn't hold the patch, even after weeks. The days that it reported stay counted. If it's down, that takes an incident report.
- A later group with no server for a patch is passed over. A patch is complete when the last group has finished its wait.
- A patch can fall back. If a server in an earlier group is added, changes its version or has an incident, the later groups wait for it again.
- A version that was installed by hand counts from its first report too, but never excuses an earlier group.
- A job stays on the list, night after night, until a report shows that it was done. A server may have several jobs in one night.
- Of two partners, one with a rollback goes first, then the one that was listed longest ago, and then the first in site.json's order of patches and servers. Rollbacks of different versions go in the order that those were withdrawn.
- A server that was on any of a night's lists keeps its partners off that night's later lists, even if its own job has since been dropped.
- A window's places go in the order in which partners take turns. So a server with a rollback, of any package, is first in line for its installations too, for as long as it has that rollback.
- A server that's held takes no place. One that gets no job doesn't keep its partners off the list, unless it was on an earlier list for that night.
- A server that was sent an installation by an earlier run that day keeps its place, even if its job has since been dropped or the limit lowered. It counts for the window that it has now, and for none if it has none or has left site.json. A place lifts no hold, so tonight still has to be a night of that window.
- A rollback ignores windows and takes no place. If the revised patch is held, the rollback is listed.
- `outside the window` comes after every other reason, except a backup that has been listed for tonight. `is full` is given only if no other reason applies, judging backups by the finished list.
- A server that waits for its window, or for a place, holds the later groups like any other.
- A window may repeat a name or a number within one of its lists, and may name both a group and one of its servers.
- A partner that a withdrawn patch broke counts as having an incident until it reports another version.
- A rollback needs no report from today. It waits for a partner that's worse off than its own server, where having an incident is worse than being silent.
- So a silent server isn't rolled back while its partner has an incident, since it may be the only one running. If it's down too, an incident report frees its rollback.
- If a package was uninstalled, only a row with another version, such as `removed`, ends its rollback. Until then the job is listed every night, and keeps the server's partners waiting.
- A rollback goes to the version that this run's `fallbacks` names for its package, unless rule 6, 10, 15 or 16 forbids that for this rollback, or it's the current patch and an open incident holds that. Open incidents stop no other entry.
- Where no entry applies, a rollback goes to the last version that the server reported and that isn't withdrawn, leaving out replaced rows, or to "unknown" if there's none. That may be the current patch, in any group, since the server has run it before.
- A rollback is left out if the revised patch is installed there that night.
- Being named in `fallbacks` doesn't make a version one that an incident can blame. That takes a rollback to it on a saved list, unless it's a patch or a server has had it. It may then be blamed on any server.
- A rollback doesn't count as sending its target for any other purpose. So until the server reports that version, it isn't rolled back from it, and its open incident doesn't hold that version as a patch.
- A replaced row that's sent again counts as a new one.
- A row that an older build replaced still counts, since its memory doesn't show that. So a rollback may still go to that version.
- A server that was sent an installation and hasn't reported since is rolled back as if it had it.
- An incident that a patch caused costs the server's other patches no days.
- An open morning counts even if its run had a `--date` that was mistyped as too late. Once that incident is resolved, its server earns no clean day until that date. To undo it, restore the memory, or mark the incident `unrelated` and report it again under a new id, in the same file.
- An incident that's `unrelated` or `caused_by_patch` has its open mornings forgotten.
- An incident that's open in a memory from before open mornings were kept counts as open on the day of that memory's newest report.
- An incident that drops out of incidents.csv keeps its last status. Changing its row doesn't undo a withdrawal.
- An incident is refused, and no list is printed, if it names an unknown server (unless it's `unrelated`), blames an unknown version or is closed in the future.
- A `resolved` row with just a package, or just a version, is accepted. So is an `open` or `unrelated` row with both, which withdraws nothing.
- A server that was ever sent the current patch has moved on whenever its newest report of that package shows it, even if it was changed by hand in between or no longer takes the patch. A rollback to the patch's version doesn't count as sending it.
- In installed.csv, rows for unknown servers or future dates are skipped with a warning. Two versions of a package on one server and day are refused.
- Only packages that have been a patch, or were blamed for an incident, are remembered.
- A report that arrives after a newer one adds no day, so a backlog that's sent late delays the patch. If it shows another version during the wait, the wait starts again from the newest report. Either way, the server counts as having had that version on that date.
- The three files may not be links that lead out of the folder. The folder itself and memory/ may be links.
- A run whose site.json is wrong as it starts is refused at once, without waiting for another run.
- The three files are read one after another once the wait is over. A change that's saved in those few seconds may be missed, so run the command again after one.
- A run for a date before the memory's newest report is refused.
- Names are compared exactly, including their case. Versions are ordered by Debian's rules, only to prevent a downgrade and to judge an entry in `fallbacks`. So an entry for `1.02` isn't older than `1.2`, isn't withdrawn along with it, and doesn't wait as the patch `1.2` does.

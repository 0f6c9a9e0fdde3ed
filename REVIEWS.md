# Reviews

## 2027-01-07, at d84e5cd
One minor bug, of speed. I saw no briefing that breaks a rule in NOTES.md.

### What I tried
All of it was with the built program.
- 200 random sites for 25 days each, with repeated runs, corrected rows, failing jobs, revisions, incidents, a freeze and a window. Waits, partners, places and rollback targets passed checks that I wrote apart from the project's model. Growing files gave the same briefings as files with just what's new, and `fallbacks` changed only the targets.
- 2,500 pairs of versions, which were all ordered as dpkg orders them.
- Odd and broken files: byte-order marks, semicolons, stray quotes, repeated columns and fields, cut-off rows, 16 wrong lists of fallbacks, and other files in place of the memory.
- Links, time zones, the years 0 and 9999, long names and a full output.
- 5,000 servers and 40 patches, with clusters of 500, large recalls and long lists of incidents.

I didn't try crashes, two runs at once or the older layouts of the memory, which the project's tests cover.

### Bug
**Many old `caused_by_patch` rows make every morning slow.**
- Input: 5,000 servers and 40 patches, all of version 2.0. On 3 January every server reports 1.5 of each package, and from 4 January on 2.0. From then on, incidents.csv has one incident for each of the first N packages, with a row for each of 2,500 servers, such as `INC-7,srv-0001,caused_by_patch,,package7,1.5`. Nothing is left to install or roll back.
- Right: about a second. README.md says that the files may keep growing, and that past incidents don't multiply a morning's time. With no incidents it takes 0.7 s, and with 50,000 `resolved` rows 0.8 s.
- Seen: on 5 January, when all the rows are already remembered, 10 s with N = 20 (50,000 rows), and 57 s with N = 40. Once the rows leave the file, it's a second again.
- It takes an unusually bad history: 10,000 such rows cost next to nothing.

### For the owner to decide
I saw each of these, and each could hurt. Those marked * aren't in README.md or NOTES.md.

**Wrong files that are believed, with exit 0 and no warning**
1. \* **Blaming the wrong version frees the bad one.** t1 went from 3.0.1 to the patch 3.0.15, and has an open incident. Its row becomes `I1,t1,caused_by_patch,,p,3.0.1`, by a typo or because the file was cut off there. That ends the hold, 3.0.15 is listed for the residents that night, and 3.0.1 is withdrawn for good. With the row corrected, their rollbacks go to "unknown". Should it be refused, or warned of, if the server no longer has the version that's blamed?
2. \* **A cut-off last row gets past the check for downgrades.** t1 has 2.5, and the patch is 2.0. installed.csv ends in `2027-01-04,t1,p,2`, and `install 2 -> 2.0` is listed. Should a file that doesn't end in a line break get a warning?
3. \* **A memory.json of just `{}` passes for a memory.** Without `--first-run`, a withdrawn patch was listed again once its incident had left the file. An empty file is refused.
4. **A closing date that's too early ends the wait** if no run had the incident open. With 2026 for 2027, the patch went on to the residents on the day that the incident was closed.
5. **Correcting an older row leaves its version as a target.** t1 had 1.14, a row cut off as 1.1, and then 2.0. After the correction, the list still said `2.0 -> 1.1`.

**Fallbacks**

6. **A rollback can put an untried patch on the residents' servers.** 2.0 is withdrawn, and 1.9 is both the revised patch and the fallback. r1 and r2 are listed for `2.0 -> 1.9` before any server has run 1.9. They stay listed when an incident opens on the test server that got it, in the same briefing that holds `install p 1.9 on r1, r2` for that incident. This is the third open question in NOTES.md.
7. **A fallback that takes its server down goes on being sent.** t1 is sent to 1.5 and falls silent. Blaming 1.5 is refused, so there's no list at all. With the incident `open`, the others are still sent to 1.5. Someone has to remove the entry.
8. **"unknown" still appears despite an entry.** t1's only row of 1.0 was replaced by 2.0 later that day. With the fallback 1.0, t1 gets `2.0 -> unknown`, and the others `2.0 -> 1.0`, with no word on why. This is the second open question.
9. \* **One server can get two targets in one night.** t1 has 2.0, was sent 3.0 and is silent. Both are withdrawn, and the fallback is 2.5. The list has `2.0 -> 1.0` and `3.0 -> 2.5`.
10. \* **A server that never got the patch can be downgraded.** t1 reports 1.0 and is listed for 2.0, which is withdrawn at noon. With the fallback 0.5, that day's second list says `2.0 -> 0.5`.

**Waits and holds**

11. **A broken test server vouches for its other patches.** t1 had an open incident for its whole wait. On the morning that this was put down to q, p went to the residents, before t1 had been repaired. A test server that had been silent for 22 days let a patch through too.
12. **A withdrawal at noon can leave a broken server as it is for the night.** r2 was listed in the morning, and then the patch was blamed for an incident on its partner r1. r1's rollback waits for r2, which has no job left, and r2's waits for r1.
13. **A mistyped year in `--date` can stop every patch for a year.** One run for 2028, with an incident open on t1, left t1 at 0 clean days after that was resolved.
14. \* **`removed` counts as a newer version.** NOTES.md suggests it to end a rollback. The revised patch is then held with "it would replace the newer version removed", and the later groups wait until site.json is changed.

## 2027-01-07, second review, at c3e81a0
One bug, which is rare but breaks rule 5. I looked where the first review didn't, and left its findings alone.

### What I tried
All of it was with the built program.
- Memories written by three older builds (0a7fe89, 98287f0 and ae423a0), in 200 random histories each. After the change of build, every briefing was the same as with today's build throughout.
- 300 runs sent a signal at a random moment, and a save that hit a limit on file size. The memory was always the old one or the new one, and no list came before the save.
- Eight runs at once, ten times, while installed.csv was being replaced. Partners stayed apart, and the window within its places.
- Files that change while a run waits for another, which gave the bug.
- A memory cut off at each of its 809 bytes, which was always refused.
- 33 forms of incidents.csv, with odd line endings, tabs, German dates and summaries that look like rows. Odd folder names, and closed outputs.
- One and two years of memory for 5,000 servers, 5,000 groups, a cluster of 2,000 (5 s) and 50,000 open incidents.

I didn't try a power loss, or a folder on a network disk.

### Bug
**A run that has waited for another can list installations during a freeze.**
- Input: t1 is in the first group and 4,999 servers in the second, with `"wait_days": 1` and 40 patches. On 2 January t1 reports 2.0 of each, and the others 1.0. Then, in this order:
  1. Someone runs the command for 2 January, and the reader of its output pauses, as `| less` does. That run stays open, since its text is 1.4 MB. With 240 KB it didn't.
  2. The run for 3 January starts, and waits for it.
  3. site.json gets a freeze for all groups, from 3 to 9 January.
  4. installed.csv gets the rows of 3 January.
  5. The reader reads on, and the first run ends.
- Right: an empty work list, by rule 5. Nothing was due before the new rows came, and the freeze was there before them. A dry run for 3 January lists nothing after each of steps 2, 3 and 4.
- Seen: the waiting run lists 199,960 installations for the night of 3 January, with exit 0. It heeded the new rows, but not the freeze that was saved before them. A further run lists none.

### For the owner to decide
I saw each of these, and each could hurt. The numbers go on from the first review's, and those marked * aren't in README.md or NOTES.md.

15. \* **A `resolved` row that names a patch doesn't withdraw it.** With `I1,t1,resolved,2027-01-03,p,2.0`, the residents get 2.0 after t1's new wait, with no warning. That's all that the command sees if a ticket is put down to a patch and then closed between two runs. Should such a row be refused, or warned of?
16. \* **Two broken partners can never get the fix, if there's nothing to go back to.** t1 and t2 have only ever had 2.0, which is blamed on both. The revised 2.1 is held on each because of the other, and they take turns on the list with `2.0 -> unknown`. After four weeks nothing had moved, and the later groups were still waiting. It takes a fallback or work by hand. Should the revised patch be allowed wherever the rollback is?
17. **A stale installed.csv can take down the only partner that's running.** r1 falls silent after its rollback, and r2's rollback is rightly held. Then one morning the export fails, and yesterday's file is still there. Both now count as silent, so r2 is listed. Should a run with no row at all from today list rollbacks, and with no warning?
18. **A patch that silences every server goes on being sent.** With `"max_servers": 1`, r1, r2 and r3 got it on three nights, and none of them ever reported again. On the fourth, r4 was listed. Only an incident report stops that, unless the servers are partners.
19. \* **Days without a report make the memory grow.** With 5,000 servers that report 40 unchanged packages on weekdays only, memory.json went from 28 MB to 455 MB in a year. A morning then took 3.7 s and 1.4 GB, against 0.6 s and 160 MB. Cutting back the CSV files doesn't help. A new version of every package each four weeks gave 125 MB and 2 s after two years.

# Reviews

## 2027-01-07, at d84e5cd
One minor bug, of speed. I saw no briefing that breaks a rule in NOTES.md.

### What I tried
All of it was with the built program.
- 200 random sites for 25 days each, with repeated runs, corrected rows, failing jobs, revisions, incidents, a freeze and a window. Waits, partners, places and rollback targets passed checks that I wrote apart from the project's model. Growing files gave the same briefings as files with just what's new, and `fallbacks` changed only the targets.
- 2,500 pairs of versions, which were all ordered as dpkg orders them.
- Odd and broken files: byte-order marks, semicolons, stray quotes, repeated columns and fields, cut-off rows, 16 wrong lists of fallbacks, and other files in place of the memory.
- Links, time zones, the years 0 and 9999, long names and a full output.
- 5,000 servers and 40 patches, with clusters of 500, large recalls and long lists of incidents.

I didn't try crashes, two runs at once or the older layouts of the memory, which the project's tests cover.

### Bug
**Many old `caused_by_patch` rows make every morning slow.**
- Input: 5,000 servers and 40 patches, all of version 2.0. On 3 January every server reports 1.5 of each package, and from 4 January on 2.0. From then on, incidents.csv has one incident for each of the first N packages, with a row for each of 2,500 servers, such as `INC-7,srv-0001,caused_by_patch,,package7,1.5`. Nothing is left to install or roll back.
- Right: about a second. README.md says that the files may keep growing, and that past incidents don't multiply a morning's time. With no incidents it takes 0.7 s, and with 50,000 `resolved` rows 0.8 s.
- Seen: on 5 January, when all the rows are already remembered, 10 s with N = 20 (50,000 rows), and 57 s with N = 40. Once the rows leave the file, it's a second again.
- It takes an unusually bad history: 10,000 such rows cost next to nothing.

### For the owner to decide
I saw each of these, and each could hurt. Those marked * aren't in README.md or NOTES.md.

**Wrong files that are believed, with exit 0 and no warning**
1. \* **Blaming the wrong version frees the bad one.** t1 went from 3.0.1 to the patch 3.0.15, and has an open incident. Its row becomes `I1,t1,caused_by_patch,,p,3.0.1`, by a typo or because the file was cut off there. That ends the hold, 3.0.15 is listed for the residents that night, and 3.0.1 is withdrawn for good. With the row corrected, their rollbacks go to "unknown". Should it be refused, or warned of, if the server no longer has the version that's blamed?
2. \* **A cut-off last row gets past the check for downgrades.** t1 has 2.5, and the patch is 2.0. installed.csv ends in `2027-01-04,t1,p,2`, and `install 2 -> 2.0` is listed. Should a file that doesn't end in a line break get a warning?
3. \* **A memory.json of just `{}` passes for a memory.** Without `--first-run`, a withdrawn patch was listed again once its incident had left the file. An empty file is refused.
4. **A closing date that's too early ends the wait** if no run had the incident open. With 2026 for 2027, the patch went on to the residents on the day that the incident was closed.
5. **Correcting an older row leaves its version as a target.** t1 had 1.14, a row cut off as 1.1, and then 2.0. After the correction, the list still said `2.0 -> 1.1`.

**Fallbacks**

6. **A rollback can put an untried patch on the residents' servers.** 2.0 is withdrawn, and 1.9 is both the revised patch and the fallback. r1 and r2 are listed for `2.0 -> 1.9` before any server has run 1.9. They stay listed when an incident opens on the test server that got it, in the same briefing that holds `install p 1.9 on r1, r2` for that incident. This is the third open question in NOTES.md.
7. **A fallback that takes its server down goes on being sent.** t1 is sent to 1.5 and falls silent. Blaming 1.5 is refused, so there's no list at all. With the incident `open`, the others are still sent to 1.5. Someone has to remove the entry.
8. **"unknown" still appears despite an entry.** t1's only row of 1.0 was replaced by 2.0 later that day. With the fallback 1.0, t1 gets `2.0 -> unknown`, and the others `2.0 -> 1.0`, with no word on why. This is the second open question.
9. \* **One server can get two targets in one night.** t1 has 2.0, was sent 3.0 and is silent. Both are withdrawn, and the fallback is 2.5. The list has `2.0 -> 1.0` and `3.0 -> 2.5`.
10. \* **A server that never got the patch can be downgraded.** t1 reports 1.0 and is listed for 2.0, which is withdrawn at noon. With the fallback 0.5, that day's second list says `2.0 -> 0.5`.

**Waits and holds**

11. **A broken test server vouches for its other patches.** t1 had an open incident for its whole wait. On the morning that this was put down to q, p went to the residents, before t1 had been repaired. A test server that had been silent for 22 days let a patch through too.
12. **A withdrawal at noon can leave a broken server as it is for the night.** r2 was listed in the morning, and then the patch was blamed for an incident on its partner r1. r1's rollback waits for r2, which has no job left, and r2's waits for r1.
13. **A mistyped year in `--date` can stop every patch for a year.** One run for 2028, with an incident open on t1, left t1 at 0 clean days after that was resolved.
14. \* **`removed` counts as a newer version.** NOTES.md suggests it to end a rollback. The revised patch is then held with "it would replace the newer version removed", and the later groups wait until site.json is changed.

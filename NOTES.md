# Notes

## Open questions
SPEC.md leaves these open. Each has the answer that the program gives today.

- **May a withdrawn patch be rolled back during a freeze?** Only if that freeze says `allows_rollbacks`. Otherwise the rollback is listed as held, for a person to decide.
- **Does every incident withdraw a patch?** No, only one that a person has put down to the patch. An open incident holds the patch, and a resolved one starts the server's waiting period again.
- **Does a server that falls silent after its waiting period hold the patch?** No. The days that it reported stay counted. If it's down, that takes an incident report.

## Rules that must always hold
1. A patch never reaches a group before every server that takes it in the earlier groups has run it cleanly for its group's waiting period.
2. The waiting period starts at confirmed installation. A day without a report doesn't count, and no day counts twice.
3. Two servers that back each other up never share a night's list, however often the command is run that day.
4. A revised patch starts again with the first group.
5. Nothing is installed during a freeze.
6. A withdrawn patch is never installed again.
7. Every server that still needs a patch is either on the work list or held with a reason.

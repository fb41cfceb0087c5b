# Reviews

## 2027-01-07, at "Rewrap the README's new lines"

### Bugs

**1. A backup that's put back after a killed change gives wrong totals, with no warning.** README.md
said to put back all of a cube's files together, and this does. `strace` only times the kill.

```sh
cube create c week
cube grow c week W1 $(seq 600) W2
printf 'week,count\nW1,10\nW2,10\n' | cube load c one
cp -r c backup                                   # nothing is running, and the total is 20
printf 'week,count\nW1,100\nW2,100\n' > two.csv
cube load c two two.csv
printf 'week,count\nW1,1\n' | strace -f -o /dev/null -e inject=unlinkat:signal=KILL cube add c
cp backup/* c/                                   # every file of the backup
cube slice c
cube loads c
cube load c two two.csv
cube total c
```

- Right: the backup's counts (W1 and W2 are 10, and the last total is 220), or exit code 4. Rule 6
  says that damaged data gives an error and not a wrong number. Its limit is for an older page or
  another cube's, and neither was put back here. A crash is just when someone would restore.
- Seen: every command after the kill exits with 0. The slice has `W1,110` and `W2,10`, which the cube
  never had together, and `loads` lists only `one`. So `two` loads again, its W1 row is counted twice
  (against rule 11), and the total is 320. A killed first `load` in place of the `add` did the same,
  with a total of 110 for a backup of 10.

**2. Changes that start later can keep a query out for minutes.** `a.csv` has 5 million rows over 52
weeks, 60 regions and 200 plans, and has been loaded once. A load of it takes about 1 s, and a total
4 ms. Run `seq 200 | xargs -P8 -I{} cube load c {} a.csv`, as a backfill might, and 5 s later,
`cube total c`.

- Right: an answer in about 8 s, after the loads that had started by then. No rule in NOTES.md
  promises that, but src/locks.stet says that a query doesn't wait for the changes that join later,
  "or changes could keep it out for good". Dashboards are blocked for the whole backfill.
- Seen: the total took 192 s, and 194 loads finished meanwhile, which was nearly all that were left.
  It varies: the longest waits in other runs were 15 s and 57 s with `-P4`, and 38 s with `-P2`. The
  answers were right. The notice after 10 s says to "end the run that has it", and to remove a file
  on WASI, though nothing is stuck.

### For the owner to decide
README.md or NOTES.md names the first three gaps. Each of these was tried, and could hurt a user.

- **Going back to a forgotten export loses the week, with exit code 0.** Load export A (total 10) as
  W1, subtract it, forget it, and load B. If A was right after all, subtract B, forget it, and load A.
  That prints `already loaded W1: 1 row, total 10`, but the week's total is 0 and `loads` is empty, so
  an unattended job sees success. The ticket says that the ID can be used again. Should this load,
  or be refused? It's the open question in NOTES.md.
- **Putting back only some files isn't always noticed.** With an older `cells` of the same size,
  `loads` listed 10 and 5, `total` gave 10, and the lost load was `already loaded`. With an older
  catalog and record, and no growth since, a repeat was counted twice (20 for 15).
- **An export that's cut just after a line break loads, and takes the ID.** The whole export is then
  refused with `already loaded with other rows`, until the week is corrected by hand.
- **Deleting `journal` after a kill keeps the unfinished change.** The load's retry then counted it
  twice, with no warning. README.md didn't say to leave that file alone.
- **A copy made with hard links (`cp -al`) isn't a backup.** A load into one changed the other's
  total and not its list, so loading it there too doubled it in both.
- **A lost file isn't always called damage.** With no `catalog`, the folder "isn't a cube" (exit code
  1), and with no `cells` the code is 3. A job that watches for 4 would miss both.

### Tried, with nothing found
- About 120,000 random steps of growth, batches, loads, repeats, `forget` and queries, against a
  separate model. They had odd labels and IDs, byte-order marks, CRLF, blank lines and the largest counts.
- 2,970 runs of `load`, `forget`, `add` and `grow`, each with a kill, SIGTERM, SIGINT, EIO or ENOSPC at
  one file call. Each was whole or undone, as its exit code said. All but `add` were then run again.
- Five jobs that loaded and forgot the same 1,865 IDs, beside four loops of queries, with random kills.
- Files cut short, an older catalog, links, one cube inside another, pipes, and a full or closed output.
- 100 million cells with 5 million rows, 3 million labels, 64 dimensions, and growth too large to fit.

Not tried: a real power cut or full disk, a second user, a Mac, NFS, or older builds.

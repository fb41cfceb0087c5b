# Reviews

## 2027-01-07, at "Rewrap the README's new lines"

### Bugs

**1. A backup that's put back after a killed change gives wrong totals, with no warning.** README.md
said to put back all of a cube's files together, and this does. `strace` only times the kill.

```sh
cube create c week
cube grow c week W1 $(seq 600) W2
printf 'week,count\nW1,10\nW2,10\n' | cube load c one
cp -r c backup                                   # nothing is running, and the total is 20
printf 'week,count\nW1,100\nW2,100\n' > two.csv
cube load c two two.csv
printf 'week,count\nW1,1\n' | strace -f -o /dev/null -e inject=unlinkat:signal=KILL cube add c
cp backup/* c/                                   # every file of the backup
cube slice c
cube loads c
cube load c two two.csv
cube total c
```

- Right: the backup's counts (W1 and W2 are 10, and the last total is 220), or exit code 4. Rule 6
  says that damaged data gives an error and not a wrong number. Its limit is for an older page or
  another cube's, and neither was put back here. A crash is just when someone would restore.
- Seen: every command after the kill exits with 0. The slice has `W1,110` and `W2,10`, which the cube
  never had together, and `loads` lists only `one`. So `two` loads again, its W1 row is counted twice
  (against rule 11), and the total is 320. A killed first `load` in place of the `add` did the same,
  with a total of 110 for a backup of 10.

**2. Changes that start later can keep a query out for minutes.** `a.csv` has 5 million rows over 52
weeks, 60 regions and 200 plans, and has been loaded once. A load of it takes about 1 s, and a total
4 ms. Run `seq 200 | xargs -P8 -I{} cube load c {} a.csv`, as a backfill might, and 5 s later,
`cube total c`.

- Right: an answer in about 8 s, after the loads that had started by then. No rule in NOTES.md
  promises that, but src/locks.stet says that a query doesn't wait for the changes that join later,
  "or changes could keep it out for good". Dashboards are blocked for the whole backfill.
- Seen: the total took 192 s, and 194 loads finished meanwhile, which was nearly all that were left.
  It varies: the longest waits in other runs were 15 s and 57 s with `-P4`, and 38 s with `-P2`. The
  answers were right. The notice after 10 s says to "end the run that has it", and to remove a file
  on WASI, though nothing is stuck.

### For the owner to decide
README.md or NOTES.md names the first three gaps. Each of these was tried, and could hurt a user.

- **Going back to a forgotten export loses the week, with exit code 0.** Load export A (total 10) as
  W1, subtract it, forget it, and load B. If A was right after all, subtract B, forget it, and load A.
  That prints `already loaded W1: 1 row, total 10`, but the week's total is 0 and `loads` is empty, so
  an unattended job sees success. The ticket says that the ID can be used again. Should this load,
  or be refused? It's the open question in NOTES.md.
- **Putting back only some files isn't always noticed.** With an older `cells` of the same size,
  `loads` listed 10 and 5, `total` gave 10, and the lost load was `already loaded`. With an older
  catalog and record, and no growth since, a repeat was counted twice (20 for 15).
- **An export that's cut just after a line break loads, and takes the ID.** The whole export is then
  refused with `already loaded with other rows`, until the week is corrected by hand.
- **Deleting `journal` after a kill keeps the unfinished change.** The load's retry then counted it
  twice, with no warning. README.md didn't say to leave that file alone.
- **A copy made with hard links (`cp -al`) isn't a backup.** A load into one changed the other's
  total and not its list, so loading it there too doubled it in both.
- **A lost file isn't always called damage.** With no `catalog`, the folder "isn't a cube" (exit code
  1), and with no `cells` the code is 3. A job that watches for 4 would miss both.

### Tried, with nothing found
- About 120,000 random steps of growth, batches, loads, repeats, `forget` and queries, against a
  separate model. They had odd labels and IDs, byte-order marks, CRLF, blank lines and the largest counts.
- 2,970 runs of `load`, `forget`, `add` and `grow`, each with a kill, SIGTERM, SIGINT, EIO or ENOSPC at
  one file call. Each was whole or undone, as its exit code said. All but `add` were then run again.
- Five jobs that loaded and forgot the same 1,865 IDs, beside four loops of queries, with random kills.
- Files cut short, an older catalog, links, one cube inside another, pipes, and a full or closed output.
- 100 million cells with 5 million rows, 3 million labels, 64 dimensions, and growth too large to fit.

Not tried: a real power cut or full disk, a second user, a Mac, NFS, or older builds.

## 2027-01-07, second review, at "Say more plainly in the README what's proved, and how to restore a backup"

This looked where the first review didn't. The code is the same, so that one's two bugs still stand.

### Bugs
One small one, which changes no count.

**1. A load that fails can leave the record of loads closed to the cube's group.** The cube is shared
with a group of readers, and the job's account owns it but isn't in that group. Run this as root.
`setpriv` takes away root's privileges, so that it's an ordinary owner.

```sh
cube create c week
printf 'week,count\nW1,10\n' | cube load c one --grow week
chgrp -R 1234 c; chmod 750 c; chmod 640 c/*
printf 'week,count\nW1,5\n' | setpriv --bounding-set=-all cube load c two
setpriv --bounding-set=-all cube loads c         # rolls that load back
ls -ln c
```

- Right: `load-record` still has mode 640 and group 1234, whether the load works or is refused.
  NOTES.md says that the journal and the record get the same permissions as `cells`.
- Seen: the load warns that a saved file has fewer permissions, and exits with 5, as does a retry. It
  isn't applied, but `load-record` now has mode 600 and group 0, and keeps them after the rollback.
  So the group can no longer read the file that `loads` needs. The journal had mode 600 too.

### For the owner to decide
README.md or NOTES.md names all of these gaps but the last two. Each was tried, and could hurt a user.

- **A week that's loaded late gives wrong-looking ranges, with exit code 0.** Ranges go by the order of
  growth, and a retry or a parallel backfill changes that for good. After loads of W01, W03, W04 and
  then W02, with 10 each, W01 to W03 was 20, W01 to W02 was 40, and `--from` W02 was 10. A single load
  of `W1` to `W12` sorts them by bytes, so W1 to W4 was 70. This one needs no fault or misuse.
- **A slow copy that overlaps a batch is a wrong backup that passes every check.** The batch ran when
  30 of 77 MB had been copied. The copy had about 60% of it, and `total` exited with 0. README.md says
  not to do that, but gives no way to keep an unattended job out. `flock -s c cp -r c backup` worked.
- **After a batch fails, users who can only read have no answers until a writer runs a command.** An
  `add` met a full disk and exited with 3. With no permission to write, `total` and `info` then said
  just `cells: access is denied`. If the only writer is the weekly job, that could last a week.
- **One bad export can enlarge the cube for good.** With the region and plan headings swapped, a load
  with `--grow` for both succeeded, and took the cube from 77 MB to 439 MB. Each later week is then
  over five times as large, and `forget` doesn't take members back.
- **A killed extension slows every total until the next change.** With 7.7 GB left over, one week's
  total took 3 s each time, in place of 7 ms.
- **A change that's suspended while it waits blocks later queries in silence.** A `total` had printed
  nothing after 25 s, not even the notice that it gives for a running change.
- **A load that's waiting during a restore goes into the old cube.** After `mv c c.old` and
  `cp -r backup c`, it printed `loaded` and exited with 0, but only `c.old` had its rows.
- **NOTES.md's target for a slice, ten million rows in 1 s and 400 MB, depends on the cube's shape.** It
  was met with four dimensions. With one dimension of ten million labels it took 6.3 s and 1.8 GB, and
  one cell's total took 5.3 s. With 23 dimensions, 8.4 million rows took 2.6 s.

### Tried, with nothing found
- 10,000 changes with one or two faults each, some lasting, followed by 14,795 commands with a fault
  during the recovery. The faults were kills, SIGHUP and seven kinds of error, injected by `strace`.
- 3,585 flipped bits, cuts, wiped ranges and added bytes, in each of the four files, with and without a
  journal. Each gave the right answer or exit code 4.
- Four older builds: 400 runs in which one version was killed in a change and another took over.
- 7,200 loads on 5 to 12 dimensions, each followed by a slice and subtotals, against a separate model.
  Every slice's reads, as `strace` saw them, were just the pages that `plan` listed, in order.
- Labels that look like options, odd numbers and broken CSV. Input from a FIFO, a terminal that hangs
  up, a socket that's reset, a file that's partly read, and non-blocking pipes. Signals during input.
- A sync and a sender that each took 75 s, a limit on file size, and locks that aren't supported.
- Read-only files and folders, other owners and groups, a link that's switched or a cube that's removed
  while a command waits, and three `create`s at once.

Not tried: a real power cut or full disk, a real second account, a Mac, or NFS.

# Reviews

## 2027-01-08, after ACK by date

Two bugs were found. Both begin with a damaged convoy.log, and follow the program's own advice on
mending it. None was found with an undamaged log.

What was tried, on the built program:
- 400 random seasons against a separate model, with odd text, limits from 32 to 160, rations,
  catching up, repacking, lost and shuffled messages, lost base logs, and late ACKs by code or date.
- 25 odd spellings of a reply, a messenger's chat around a message, a byte order mark, and the years
  0000 and 9999.
- Logs that were cut short, damaged, reached through a link or given to the wrong end, 22 runs at
  once, a full disk for the output, and the commands' output piped back into the program.
- Reports of 100,000 records, a backlog of 200,000, a 5 MB text and a limit of a billion. No run
  took more than about a second.

### Bug 1: an ACK by date is followed for the wrong messages, and a waiting record is lost
In a copy of example/, the 9th is packed twice. Base gets the first set, whose one message has room
only for a late record. The second set, with the 9th's own fault, never arrives.

    printf 'report 2027-01-08\nposition km=716.9\nurgent remark note=%0126d\n' 1 > d8
    printf 'report 2027-01-09\nfault vehicle=T2 state=limping\n' > d9
    traverse pack d8 -n 1 | traverse unpack | traverse reply
    traverse pack d9 --catch-up -n 1 | traverse unpack   # base has bMvIG, and the fault waits
    traverse pack d9 > lost                              # OK6RI
    sed -i '3s/0000/0x00/' convoy.log                    # damage bMvIG's line
    traverse queue                                       # "it's safe to delete this line"
    sed -i 3d convoy.log
    echo ACK 2027-01-09 | traverse reply

**Right:** a warning, the exit code 3 and no change, as before the line was damaged. README.md says
that of a date that was packed into more than one set, and rules 6, 10 and 13 in NOTES.md need it.
NOTES.md's line on deleted messages only speaks of those that carried a record of that date.

**Seen:** `base has report OK6RI of 2027-01-09`, and the exit code 0. The fault is gone from the
queue, though base never had it, and nothing says so. The next report goes as differences from
OK6RI, and base answers FULL.

### Bug 2: after a damaged `queue report` line, records wait twice and reach base twice
In a copy of example/:

    traverse pack day2.txt -n 1 | traverse unpack | traverse reply   # 3 records wait
    sed -i '/^queue report/s/ 0 f/ 0 e/' convoy.log                  # damage that line
    traverse queue            # "delete this line, and pack any report that it names again"
    sed -i '/^queue report/d' convoy.log
    traverse pack day2.txt -n 1 --full > sent
    echo 'report 2027-01-09' | traverse pack --catch-up | traverse unpack

**Right:** the same 3 records wait, and base prints each once. README.md says that packing a report
again queues nothing twice, and gives no exception.

**Seen:** 6 records wait. Base prints the fault, the weather and the remark twice, as two reports of
2027-01-08, and exits with 0. The copies use up the ration, and `--drop` can only give up both.

### Gaps for the owner to decide
Each of these was seen, and looks deliberate.

1. **An ACK by date can go unfollowed with the exit code 0,** against the words of rule 14. Paste a
   proper ACK with `ack 2027-01-10` or `18:02 ACK 2027-01-10`, when no report has that date, or with
   `ack 2027-1-8` or `ACK: 2027-01-08`, when the 8th is logged. None gets a warning. Nor does the
   second date in `ACK 2027-01-07 and 2027-01-08`. Dates are typed by hand, so such slips are
   likelier than with a code. No record is lost by them.
2. **Base can honestly say "We have the eighth" when it has only late records of it.** Lose the
   message of `pack day2.txt -n 1`, and catch up on the 9th. Base prints `report 2027-01-08`, the
   remark and `# Late: that is all.`, with no sign that seven records are missing, two of them
   urgent. `ACK 2027-01-08` is then followed, so the crew is told that base has that report.
3. **After a FULL and a repack, the date can't be used.** `ACK 2027-01-08` "could mean report Kcuz1
   or n6Oks", though base has said that it can't read Kcuz1. This is NOTES.md's first open question.
4. **A log that's cut at the end of a line, or emptied, loses waiting records with no warning.**
   `queue` prints nothing and exits with 0. So it does with a mistyped `--log`, which it creates.
5. **A report that's wholly lost is never mentioned again.** Once the next day is acknowledged,
   `reply` and `queue` exit with 0, and `--catch-up` doesn't send it. The crew has to remember.
6. **Base isn't told that an urgent late record was left out.** If none of that report's late
   records fits, base prints no "Late" line at all, and exits with 0.

# Reviews

Each review describes the program as it was then. Bugs 1 to 4 have since been fixed, and so have the
second date in gap 1 and the NEEDs in gap 11.

## 2027-01-08, after ACK by date

Two bugs were found. Both begin with a damaged convoy.log, and follow the program's own advice on
mending it. None was found with an undamaged log.

What was tried, on the built program:
- 400 random seasons against a separate model, with odd text, limits from 32 to 160, rations,
  catching up, repacking, lost and shuffled messages, lost base logs, and late ACKs by code or date.
- 25 odd spellings of a reply, a messenger's chat around a message, a byte order mark, and the years
  0000 and 9999.
- Logs that were cut short, damaged, reached through a link or given to the wrong end, 22 runs at
  once, a full disk for the output, and the commands' output piped back into the program.
- Reports of 100,000 records, a backlog of 200,000, a 5 MB text and a limit of a billion. No run
  took more than about a second.

### Bug 1: an ACK by date is followed for the wrong messages, and a waiting record is lost
In a copy of example/, the 9th is packed twice. Base gets the first set, whose one message has room
only for a late record. The second set, with the 9th's own fault, never arrives.

    printf 'report 2027-01-08\nposition km=716.9\nurgent remark note=%0126d\n' 1 > d8
    printf 'report 2027-01-09\nfault vehicle=T2 state=limping\n' > d9
    traverse pack d8 -n 1 | traverse unpack | traverse reply
    traverse pack d9 --catch-up -n 1 | traverse unpack   # base has bMvIG, and the fault waits
    traverse pack d9 > lost                              # OK6RI
    sed -i '3s/0000/0x00/' convoy.log                    # damage bMvIG's line
    traverse queue                                       # "it's safe to delete this line"
    sed -i 3d convoy.log
    echo ACK 2027-01-09 | traverse reply

**Right:** a warning, the exit code 3 and no change, as before the line was damaged. README.md says
that of a date that was packed into more than one set, and rules 6, 10 and 13 in NOTES.md need it.
NOTES.md's line on deleted messages only speaks of those that carried a record of that date.

**Seen:** `base has report OK6RI of 2027-01-09`, and the exit code 0. The fault is gone from the
queue, though base never had it, and nothing says so. The next report goes as differences from
OK6RI, and base answers FULL.

### Bug 2: after a damaged `queue report` line, records wait twice and reach base twice
In a copy of example/:

    traverse pack day2.txt -n 1 | traverse unpack | traverse reply   # 3 records wait
    sed -i '/^queue report/s/ 0 f/ 0 e/' convoy.log                  # damage that line
    traverse queue            # "delete this line, and pack any report that it names again"
    sed -i '/^queue report/d' convoy.log
    traverse pack day2.txt -n 1 --full > sent
    echo 'report 2027-01-09' | traverse pack --catch-up | traverse unpack

**Right:** the same 3 records wait, and base prints each once. README.md says that packing a report
again queues nothing twice, and gives no exception.

**Seen:** 6 records wait. Base prints the fault, the weather and the remark twice, as two reports of
2027-01-08, and exits with 0. The copies use up the ration, and `--drop` can only give up both.

### Gaps for the owner to decide
Each of these was seen, and looks deliberate.

1. **An ACK by date can go unfollowed with the exit code 0,** against the words of rule 14. Paste a
   proper ACK with `ack 2027-01-10` or `18:02 ACK 2027-01-10`, when no report has that date, or with
   `ack 2027-1-8` or `ACK: 2027-01-08`, when the 8th is logged. None gets a warning. Nor does the
   second date in `ACK 2027-01-07 and 2027-01-08`. Dates are typed by hand, so such slips are
   likelier than with a code. No record is lost by them.
2. **Base can honestly say "We have the eighth" when it has only late records of it.** Lose the
   message of `pack day2.txt -n 1`, and catch up on the 9th. Base prints `report 2027-01-08`, the
   remark and `# Late: that is all.`, with no sign that seven records are missing, two of them
   urgent. `ACK 2027-01-08` is then followed, so the crew is told that base has that report.
3. **After a FULL and a repack, the date can't be used.** `ACK 2027-01-08` "could mean report Kcuz1
   or n6Oks", though base has said that it can't read Kcuz1. This is NOTES.md's first open question.
4. **A log that's cut at the end of a line, or emptied, loses waiting records with no warning.**
   `queue` prints nothing and exits with 0. So it does with a mistyped `--log`, which it creates.
5. **A report that's wholly lost is never mentioned again.** Once the next day is acknowledged,
   `reply` and `queue` exit with 0, and `--catch-up` doesn't send it. The crew has to remember.
6. **Base isn't told that an urgent late record was left out.** If none of that report's late
   records fits, base prints no "Late" line at all, and exits with 0.

## 2027-01-08, a second look

Two more bugs were found, and the first needs no damage to a log. The program hasn't changed since
the review above, so its bugs and gaps still stand.

What was tried, on the built program, where that review hadn't looked:
- 600 random seasons against a separate model of the queue. Some changed the layout's priorities,
  formats, order, fields or limit on the way, and others began with the program from before the
  queue. All agreed with the model. Corrections were tried by hand.
- Every Unicode character in a text, escaped and raw, through the queue and as late records.
- 1,500 days of catching up, each with an ACK by date. No run that was timed took half a second.
- 200 runs killed at random moments, and a save that failed. The log was always the old or the new.
- Wrong and repeated options, damage to other parts of the log, and two reports with the same code.

### Bug 3: after a change of priority in the layout, records wait twice and reach base twice
In a copy of example/, the crew corrects a report to make its weather urgent, and then makes
weather urgent in the layout too. No reply has come, so they pack the correction again.

    sed 's/^weather/urgent weather/' day2.txt > fixed
    traverse pack day2.txt > lost
    traverse pack fixed -n 1 > lost                                # LCfqg, and 2 records wait
    sed -i 's/weather routine/weather urgent/' layout.txt
    traverse pack fixed -n 1 | traverse unpack | traverse reply    # LCfqg again
    echo 'report 2027-01-09' | traverse pack --catch-up | traverse unpack

**Right:** the same 2 records wait, and base prints each once, as happens if the layout is left
alone or day2.txt was never packed. README.md says that packing a report again queues nothing twice.
TICKET.md and NOTES.md say that a report stays the same one when the layout's priorities change.

**Seen:** `4 records are waiting`. Base prints the fault and the remark twice, as two reports of
2027-01-08, and exits with 0. Catching up takes three messages in place of two.

If the fifth command has no `-n 1`, base acknowledges all eight records, but `queue` still lists the
fault and the remark. Their wait should have ended, since the acknowledged messages carried them.

### Bug 4: a waiting record's damaged line is called safe to delete, and the record is lost
Like bugs 1 and 2, this follows the program's advice on a damaged log. In a copy of example/:

    traverse pack day2.txt -n 1 | traverse unpack | traverse reply   # 3 records wait
    sed -i '4s/queue/qveue/' convoy.log                              # damage the fault's line
    traverse queue                                                   # "it's safe to delete this line"
    sed -i 4d convoy.log
    traverse queue

**Right:** the advice that's given for damage further along that line, "delete this line, and pack
any report that it names again". By rule 10, the fault waits until it's acknowledged or dropped.

**Seen:** only the weather and the remark wait, and `queue` exits with 0. Base never had the fault,
and the crew has been told that nothing was at risk.

The advice also fails for the log's first line. If that's damaged, the program says "it isn't a
convoy log", and still does once it's deleted. NOTES.md says that deleting a damaged line is enough.

### More gaps for the owner to decide
Each of these was seen, and looks deliberate.

7. **A value that was corrected can reach base after its correction.** Pack day2.txt with `-n 1`,
   change T2's fault to `state=stopped`, and have the whole correction acknowledged. The next
   `--catch-up` makes base print `fault vehicle=T2 state=watching` under the 8th, with "that is
   all" and no sign that it's out of date. The crew has to know to `--drop` it first.
8. **Any change to the layout's fields makes all of base's earlier reports unreadable.** Add one
   field, and `traverse unpack base.log` prints no report, though README.md says that it prints
   every one. It warns, and `--layout` with the old file works, but nothing says to keep that file.
9. **Base doesn't come back to a report that it couldn't finish.** If its NEED is lost, it never
   asks again, and the missing records don't wait on the convoy. If a report came before base's
   layout was updated, it isn't printed afterwards until it's pasted again. Base warns only at the
   first paste, and the next day goes through at both ends with no word of it.
10. **Base can't tell a repeated late record from a new one.** If the ACK of a catch-up is lost, the
    next day's prints the same late records again, unmarked. Two equal records would look the same.
11. **`NEED n6Oks 1 2` and `NEED n6Oks 1 - 2` send only part 1,** with the exit code 0. They could
    be typed from a radio call. Likewise, `queue --drop` given twice drops only the last date.
12. **Two convoys' reports with the same code jam the second at a shared base.** Reports of
    2027-01-08 with just `position km=1605.0` and `position km=10943.0` are both RZD7b. Base warns
    that the second contradicts the first, and sends no reply. Packing it again, as README.md
    advises, gives the same message. Nothing wrong is printed, and it's one pair in a billion.

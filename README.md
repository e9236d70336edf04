# traverse

A tractor convoy that crosses Antarctica sends base a daily report of its position, fuel and faults,
through a satellite messenger that only takes short texts. `traverse` packs that report into
numbered messages that fit, with the most urgent records first. At base, it rebuilds the report from
whichever messages arrive, and writes a short reply that asks for the rest.

The program sends nothing itself. People copy its messages to and from the messenger.

## Try it

Build it with `stet build -o tmp/traverse`, and put that on your PATH. Then go into a copy of the
folder example/, which has a layout and two days' reports, and play both ends.

The convoy packs the first day, which fits in one message:

```console
$ traverse pack day1.txt > sent
traverse: report nuSVX has 6 records in 1 message, in full
$ cat sent
1/1:nuSVX6HJsl0jC0S!00pZ2iaqh1-vZn2lf5x+B!143zxFrdo2!245xjFdth2!34BhrbP!47532Left_track_tensioner_is_weeping_oil,_topped_up_at_noon;!5BpZ2uJR3oGHjC
```

Base unpacks it, and the convoy follows base's reply. `nuSVX` is the *code* of these messages.

```console
$ traverse unpack sent | tee received
report 2027-01-07
position time=18:00 lat=-71.4821 lon=132.9054 altitude=2710 km=612.4
fuel vehicle=T1 litres=812.5 hours=4210.5
fuel vehicle=T2 litres=790.0 hours=3877.0
fuel vehicle=sled litres=41250.0
fault vehicle=T2 state=watching note="Left track tensioner is weeping oil, topped up at noon"
weather time=18:00 temp=-31.5 wind=12 sky=clear
# Send this to the convoy:
ACK nuSVX
$ traverse reply received
traverse: base has report nuSVX of 2027-01-07
```

Now that base has acknowledged it, the first day is the *baseline*, and the second day goes as
differences from it. Here the second of its two messages is lost, so base asks for it again:

```console
$ traverse pack day2.txt > sent
traverse: report Kcuz1 has 8 records in 2 messages, as differences from nuSVX
$ head -n 1 sent | traverse unpack > received
traverse: report Kcuz1 of 2027-01-08 is incomplete
$ tail -n 1 received
NEED Kcuz1 2
$ traverse reply received | traverse unpack | tail -n 1
ACK Kcuz1
```

A *ration* limits the number of messages. With a ration of one, the routine remark is left out. It
waits, and can go with a later report:

```console
$ traverse pack day2.txt -n 1 > sent
traverse: left out: remark note="Sastrugi up to a metre high for the last 20 km. Everyone is well."
traverse: report uRZZe has 7 records in 1 message, as differences from nuSVX
traverse: 1 record is waiting
$ printf 'report 2027-01-09\nposition km=811.0\n' | traverse pack --catch-up > sent
traverse: report CALgj has 1 record and 1 late record in 1 message, as differences from nuSVX
traverse: 1 record is waiting
$ traverse unpack sent
report 2027-01-09
position km=811.0
report 2027-01-08
remark note="Sastrugi up to a metre high for the last 20 km. Everyone is well."
# Late: that is all.
# Send this to the convoy:
ACK CALgj
```

## Layouts and reports

The convoy and base share a *layout*, so that no name ever has to be sent. It gives a message's
limit in characters, and each kind of record with its priority (`urgent`, `important` or `routine`)
and its fields. A field is `text`, a `time` of day, a `choice` of words, or a `number` with so many
decimal places.

```text
limit 160
record fuel important
  vehicle  choice T1 T2
  litres   number 1
  note     text
```

A report has a date, and then a record on each line. A priority in front overrides the layout's,
and any field can be left out. Quotes work as in JSON. A line that begins with # is a comment.

```text
report 2027-01-08
fuel vehicle=T1 litres=801.0
urgent fuel vehicle=T2 litres=12.5 note="Tank holed"
```

Nothing is ever rounded. A value that isn't in its field's format, such as `litres=800` or
`litres=unknown`, gets a warning and is sent as it's written, which only takes more room.

If you change the layout's fields, keep the old file. Base needs it, with `--layout`, to read any
earlier report, even by `traverse unpack base.log`.

## The commands

| Where | Command | What it does |
|-|-|-|
| Convoy | `traverse pack [REPORT]` | Prints the messages, one to a line. `-n 2` rations them to two, `--full` uses no differences, and `--catch-up` sends waiting records too. |
| Base | `traverse unpack [MESSAGES]` | Reads pasted messages in any order, and prints the report and a reply. |
| Convoy | `traverse reply [REPLIES]` | Follows base's reply, and prints any messages to send again. |
| Convoy | `traverse queue` | Prints the records that rations left out, which are still waiting. `--drop DATE` gives up that date's. |

With no file, the first three read standard input. Both ends need the same layout.txt (`--layout`),
and each keeps its messages in convoy.log or base.log (`--log`). If base's output is lost,
`traverse unpack base.log` prints every report again. A mistyped `--log` starts an empty log, with
no warning.

Base answers with one of these replies:

| Base's reply | Meaning |
|-|-|
| `ACK Kcuz1` | Base has all of report Kcuz1, so the next can be differences from it. |
| `ACK 2027-01-08` | The same, for what you packed for that date. Type it when base acknowledges by radio. |
| `NEED Kcuz1 2,4-6` | Send these parts again. |
| `FULL Kcuz1` | Base can't read it, usually for lack of the earlier report. Pack it again with `--full`. |

The exit code is 0 if all is well, 1 if the input was refused, 2 for a wrong option or a file that
can't be used, and 3 if something needs attention, such as a missing part, a damaged message, a
stray reply or an urgent record that was left out. Without `--drop`, `queue` exits with 3 if an
urgent record waits.

## Waiting and late records

A record that a ration leaves out waits in convoy.log, with the priority that it had, until `reply`
follows an ACK of any messages that carried it, or you drop it. Sending it isn't enough. Every
`pack` says how many are waiting. Packing a report again queues nothing twice, but a corrected
report is another report, and the first one's records go on waiting.

`pack --catch-up` sends other reports' waiting records as *late records*, in this report's messages
and out of its ration. The most urgent go first, late or not. Within a priority, this report's
records get the room first, and then the oldest. So an urgent record that's too long for the ration
holds back all less urgent ones: allow more messages, pack without `--catch-up`, or drop it. One
that a changed layout can't read holds nothing back. It gets a warning, and the exit code is 3.

Base prints late records after the report, under their own report's date. Each group ends with
`# Late: that is all.`, or with `# Late: more to come.` if a message is missing or some of that
report's waiting records weren't sent. Those lines don't tell base everything:
- "That is all" is only about the records that were waiting. It doesn't mean that base has the rest
  of that report.
- Base isn't told of an urgent late record that was left out, and doesn't exit with 3 for it.
- If the ACK of some late records is lost, the next catch-up sends them again, and base prints them
  again as if they were new.

Update base before catching up, since an older program answers late records with FULL. Don't go back
to an older program on the convoy, which would call the queue's lines in the log damaged.

## Lost reports and corrections

Base doesn't ask for a report of which no message arrived intact, since it can't name one. If you
get no reply, run the same `traverse pack` on the same report again, and send all that it prints.
That's safe even if it was only the reply that was lost: base prints the report and replies again.

Neither end comes back to a report that was lost or left unfinished. Base doesn't repeat a NEED
unless that report's messages are pasted again, and a lost message doesn't make its records wait. The
next day goes through with no word of it, so you have to remember.

If a report is corrected and sent again, base prints both reports for that date, and doesn't say
which is the correction. The order in which they're printed is no guide, so say so in a record, such
as a remark. Drop the report's waiting records before you pack its correction, with
`traverse queue --drop DATE`, or an old value can reach base later.

## Replies that aren't followed

`reply` only follows a reply that begins its line, in capitals. Anywhere else, or in small letters,
ACK, NEED or FULL followed by spaces and the code of a logged report is a *stray reply*, as in
`18:02 NEED Kcuz1 2` or `Need Kcuz1 2`. It might be chat, such as `No ACK Kcuz1 yet`, so it gets a
warning and isn't followed. If base meant it, paste it again at the start of a line, with its first
word in capitals. A record never holds a stray reply, so base's whole output can be pasted while the
two layouts agree. A paste in which no line begins with a reply is refused.

Only the first reply on a line is followed, so write `NEED Kcuz1 1,2`, and give each ACK its own
line. A later word gets a warning and the exit code 3 if it comes after a NEED's parts and has a
digit but no letter or colon, as in `NEED Kcuz1 1 and 2`, or if it comes after an ACK and begins
with a logged code or date other than that report's own. Other words can't be told from chat, so
`NEED Kcuz1 1 and two` and `ACK 2027-01-07 and 8` are half followed with no warning.

## An ACK by date

An *ACK by date* gives the date of the report that you packed, and not that of any late records that
went with it. Like an ACK by code, it's stray if the date is a logged report's and it doesn't begin
its line in capitals. NEED and FULL only take a code. If the log has no report of that date, nothing
changes, and you get a warning and the exit code 3. The same happens if the date was packed into
more than one set of messages, as after a correction, another ration, a new baseline or `--full`.
The date can't say which set base has, so the warning lists their codes: ask base which, and ACK
that. Use the code too if base might mean another convoy's report, or one in a log that you deleted.
An ACK of a date that no logged report has is chat, unless it begins its line in capitals.

## A damaged log

A log with a damaged line is refused and left as it is, and the refusal says how to mend it. If the
first line is wrong, add the one that's quoted above all the others. Otherwise delete the damaged
line. If it might have held part of the queue, you're also told to pack any report that it names
again. Its date may be what's damaged, so the refusal lists the dates that the other lines point to.
Packing again queues nothing twice, and records whose lines were lost wait again or are sent.

If the log shows that a set of messages was deleted, an ACK by date isn't followed unless the log
also shows that the set was packed for another date. An ACK by code works as before.

The log can't settle everything:
- A line that's wholly gone, or has become a comment with nothing of the queue left in it, isn't
  noticed. Nor is a log that's cut at the end of a line.
- A record whose line is gone can look like one that you dropped, unless another that its ration
  left out still waits. So the refusal may list a date that you dropped. And if packing again sends
  such a record, it may not wait, so keep packing that report until base acknowledges it.
- A deleted set can't always be dated, as when it held only late records, or when two sets of one
  date are gone. Then no ACK by date is followed from that log, unless you pack the same messages
  again. Use codes.
- A deleted set may leave no sign, if it was one of two packings of a report with no records, if its
  `queue carried` lines are gone too, or if it's from before the queue. An ACK by date could then be
  followed for the wrong messages.
- A report whose `queue report` line is gone is known by the records that the log still has. A
  correction is taken for it if it only leaves a priority to the layout, or only changes records
  that are gone too or that today's layout can't read. No record is lost by that, but one that base
  has may be sent again. If its last record's line is gone as well, the report can look like a
  correction that adds a record, and then its other records wait twice.

## What is proved, and what is only tested

The compiler proves the program's claims for every input. Each proof covers one run at one end,
takes the log as it finds it, and doesn't rule out a crash.

Keeping the log between runs is only tested, as are runs at the same time, crashes and power cuts.
So are reading files and options, printing, and setting the exit code. What happens after a log is
damaged is only tested too: src/queue.tests damages and deletes lines, follows the advice, and looks
for lost or doubled records.

src/season.tests plays whole seasons over a bad link, and compares base's output and the convoy's
repeats with a plain model. src/queue.tests does the same for waiting and late records.

Below, a *heading* is the start of each message, which gives its report's date and baseline. To *ask
for attention* is to exit with 3.

### Every field is restored exactly

It's proved that:
- A value is spelled again as it was written, and a message reads back as it was written.
- If both ends have the same baseline, all of a report's messages give back just the records that
  were sent. That's the whole report, in order, unless the heading says that some were left out.
- Base keeps each pasted message that doesn't contradict its log, in any order, and prints the
  report that it rebuilt.
- A printed report reads back as the same report.

Reading a report that's spaced, ordered or quoted in some other way is only tested. So are ends
whose limits or priorities differ, and that a message is one word of the SMS alphabet. Two rules are
checked on every call: a quoted value decodes again before it's printed, and a complete report
matches its code.

### No message is over the limit

This is proved for each line of `pack` and `reply`, and each reply that `unpack` prints. Reading the
limit from the layout is only tested. It may have been lowered, so a message that's sent again is
checked against it each time.

### A difference is never applied to the wrong report

It's proved that:
- A difference is only applied to records that match the baseline's code in its message.
- A report only becomes a baseline when it's complete, and its records match its code.
- Base reads each report from the one that it names, whichever arrived first.

It's only tested that different reports and layouts get different codes. A code is 30 bits of
SHA-256, so one pair in a billion shares one, and a log refuses the second. If two convoy logs have
one each, and the first's ACK is pasted into the second's, an incomplete report can show wrong
values. A complete one is refused.

### Routine records are left out first

It's proved that:
- The lines that `pack` prints hold just the chosen records, most urgent first, and keep to the
  ration. With no ration, nothing is left out.
- No record is sent while a more urgent one, late or not, is left out by the ration.
- Each heading names the highest priority that lost one of the report's own records.

Reading priorities from the layout is only tested. So are which records of one priority get the
room, the convoy's list of what was left out, and base's "Rationed" line.

### A report that fits is sent

It's proved that:
- If its shortened records and any late ones fit in the ration, they're all sent. Each message keeps
  room for the longest part number.
- If a ration is too small for them, the report is only refused when none of the most urgent
  records, late or not, would fit alone.
- The one exception to both is that a report is refused if the log has another with its code.

It's only tested that records come out short, and that no more messages are used than are needed.

### Loss and damage never make a wrong record

It's proved that:
- Given the same baseline, any of a report's messages give only records that were sent.
- Each record that base prints is from a report that it rebuilt, or came late with one.
- Base's NEED lines ask for every part that's missing from a pasted report that it can read, and for
  no part that has arrived. It only prints an ACK for a report that it has wholly rebuilt.
- Base asks for attention unless each pasted report is whole, with none of its own urgent records
  left out. That doesn't cover late records.

The CRC-30 checksums are only tested. So are the warning for a damaged message, base's "Incomplete"
line, and that an incomplete report shows each record that wholly arrived, once and in order.
Checksums and codes only guard against accidents, since messages aren't secret or signed.

### The convoy sends just what base asks for

It's proved that:
- A reply reads back as it was written.
- `reply` prints only logged messages that a pasted request names, once each.
- It prints all that a request names, if they're all logged and within the limit.

The first proof splits a reply at ASCII spaces, and the convoy splits it at any kind. It's only
tested that they find the same words.

### No reply is passed over in silence

It's proved that:
- A paste is refused just when no line begins with a reply, whole or damaged.
- Otherwise `reply` asks for attention just when there's a stray reply, a FULL, a line that begins
  with a reply that it can't follow, or a later word that may be another part or report. So it
  doesn't for a slip that looks like chat, such as `ACK: 2027-01-08`, or `ack` with a date that
  isn't in the log.
- Only an ACK or FULL that begins its line changes the baseline.

Splitting a line into words, and telling whether it's a record, are only tested. So are each
warning's line number and code, date or word, and that base's own output holds no stray reply.

### An ACK by date is the ACK that it stands for

It's proved that:
- An ACK by date is followed just when the log has exactly one set of messages of that date, no
  deleted set carried that date's records, and the search for deleted sets has ruled that date out.
  All that's proved here of an ACK then holds of it.
- Otherwise, a line that begins with `ACK` and a date asks for attention, and neither sets the
  baseline nor ends a wait.

The search for deleted sets and their dates is only tested. So is that an ACK by date leaves exactly
the same log and prints exactly the same as the ACK by code, and that a warning gives the date and
the codes.

### A record that's left out waits

It's proved that:
- After `pack`, each record that it left out is waiting, unless the log says that base has it.
  Whatever was waiting still is, unchanged.
- The log notes just which records the new messages carry, and `reply` ends a record's wait just
  when it follows an ACK of messages that carry it.
- `--drop` removes just its date's records, and refuses just when there are none.
- Without `--drop`, `queue` asks for attention just when an urgent record waits.

Telling whether two reports are one, so that packing again queues nothing twice, is only tested. So
are working out what an old log's messages carried, what `queue` prints, the count that `pack`
gives, and that the log says base has a record just when it was acknowledged.

### A late record arrives as written, under its own date

It's proved that:
- Under the same layout, a waiting record reads back exactly.
- Catching up tries to send every waiting record of the other reports that the layout can read, and
  no other late one.
- Given the same baseline, all of the messages give back just the late records that were sent, each
  under its own report, and fewer give only some of those. Base prints them under that report's
  date.
- The messages say "that is all" just when none of that report's waiting records was left out or
  unreadable.

Reading a waiting record under a changed layout is only tested. So are the order of late records,
that equal ones each arrive, and base's "Late" lines.

### Differences follow an acknowledgement

It's proved that:
- The convoy only takes differences from the baseline in its log.
- Packing never changes the baseline, and only an ACK of a report's code or date makes that report
  the baseline.
- After a paste with an ACK or FULL of a logged report, no older report is the baseline.
- No message or reply is printed before the log is saved.

It's only tested that an ACK does set the baseline and `pack` uses it, that a FULL of the baseline
clears it, that "older" means packed earlier, and that late replies in later runs leave it alone.

## The code

- src/main.stet is the command line, and the only module that reads or writes anything.
- src/convoy/ has the convoy's three commands, and src/base.stet has base's one.
- A report becomes messages through src/report, difference, late, ration, pieces and message. The
  top of each file describes its part of the format.
- src/logbook.stet is what an end remembers, and src/queue.stet has what's waiting.
- src/recovery/ works out what a damaged, mended or old log doesn't say, with a file for each case.

Claims are at the top of their functions. The longer proofs are in src/proofs/, and those of `reply`
are beside it. A module's tests are next to it, src/scenes/ runs the whole program on a simulated
machine, and test/run.sh gives the built program very large reports. To check everything, run
`stet prove --thorough` and then `stet test --thorough --scripts`.

# traverse

Packs an Antarctic convoy's daily records into short text messages, most urgent first, and rebuilds
the report at base from whichever messages arrive.

Build it with `stet build -o tmp/traverse`, and put that on your PATH.

| Where | Command | What it does |
|-|-|-|
| Convoy | `traverse pack [REPORT]` | Prints the messages, one to a line. `-n 2` rations them to two, and `--full` uses no differences. |
| Base | `traverse unpack [MESSAGES]` | Reads pasted messages in any order, and prints the report and a reply. |
| Convoy | `traverse reply [REPLIES]` | Follows base's reply, and prints any messages to send again. |

With no file, each reads standard input. Both ends need the same layout.txt (`--layout`), and each
keeps its messages in convoy.log or base.log (`--log`).

## Try it

In a copy of the folder example/, the first day goes in full, and base acknowledges it:

    traverse pack day1.txt > sent
    traverse unpack sent | tee received
    traverse reply received

The second day goes as differences from the first. Here its second message is lost, and sent again:

    traverse pack day2.txt > sent
    head -n 1 sent | traverse unpack | tee received
    traverse reply received | traverse unpack

With a ration of one message, the routine remark is left out:

    traverse pack day2.txt -n 1

| Base's reply | Meaning |
|-|-|
| `ACK Kcuz1` | Base has all of report Kcuz1, so the next can be differences from it. |
| `NEED Kcuz1 2,4-6` | Send these parts again. |
| `FULL Kcuz1` | Base can't read it, usually for lack of the earlier report. Pack it again with `--full`. |

The exit code is 0 if all is well, 1 if the input was refused, 2 for a wrong option or a file that
can't be used, and 3 if something needs attention, such as a missing part, a damaged message or an
urgent record that was left out.

## Layouts and reports

A layout gives the limit in characters, and each kind of record with its priority (`urgent`,
`important` or `routine`) and its fields. A field is `text`, a `time` of day, a `choice` of words,
or a `number` with so many decimal places.

```text
limit 160
record fuel important
  vehicle  choice T1 T2
  litres   number 1
  note     text
```

A report has a date, and then a record on each line. A priority in front overrides the layout's,
and any field can be left out. Quotes work as in JSON. A line that begins with # is a comment.

```text
report 2027-01-08
fuel vehicle=T1 litres=801.0
urgent fuel vehicle=T2 litres=12.5 note="Tank holed"
```

Nothing is ever rounded. A value that isn't in its field's format, such as `litres=800` or
`litres=unknown`, gets a warning and is sent as it's written, which only takes more room.

## How sure it is

| Rule | Proved | Only tested, or checked as it runs |
|-|-|-|
| Every field is restored exactly | A value is spelled again as it was written. A shortened record reads back the same, given the same baseline. All of a report's pieces join into its records again. | Tested: those steps working together, the text of reports and messages, and the log. Base checks each complete report against its code. |
| No message is over the limit | This holds for what `pack` produces, and for base's replies. | A message that's sent again is checked against the limit each time. |
| A difference is never applied to the wrong report | It's only applied to records whose fingerprint is the code that its message names. A report only becomes a baseline when it's complete and matches its code. | Tested: that different reports and layouts get different codes. A code is 30 bits of SHA-256, so one pair in a billion shares one, and a log refuses the second. |
| Routine records are left out first | No record is chosen while a more urgent one is left out, the ration is kept, and with no ration nothing is left out. | Tested: that the messages hold the chosen records, most urgent first. |
| Loss and damage never make a wrong record | Base's list of missing parts is exact. | Tested: the CRC-30 checksums, recovery from some of the messages, the text of a request, and whole seasons over a bad link. |
| Differences follow an acknowledgement | The convoy only takes differences from the report that its log marks as acknowledged, and the only reply that marks one is an ACK that names it. No message or reply is printed before the log is saved. | Tested: late replies, runs at the same time, crashes and power cuts. |

The checksums and codes guard against accidents. Messages aren't secret or signed.

## The code

`pack` goes through src/report, difference, ration, pieces and message, and the top of each file
describes its part of the format. src/convoy and src/base are the two ends.

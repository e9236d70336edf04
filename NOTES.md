# Notes

## Open questions
None.

## Rules that must always hold
1. A complete set of messages, pasted in any order, gives back every field just as I wrote it. That
   goes for a late record too, which comes under its own report's date.
2. No message is longer than the limit, whichever way it's going.
3. A difference is never applied to the wrong earlier report.
4. No record is sent while the ration leaves out a more urgent one, whether either is late or not.
5. A lost, damaged or stray message never puts a wrong record in my report, and base asks for
   exactly the parts that it lacks.
6. The convoy only sends differences from its baseline, and nothing but a proper ACK from base makes
   a report the baseline.
7. If I paste a stray reply, or an ACK by date that isn't followed, `reply` never exits with 0. An
   ACK of a date that no logged report has is chat, unless it begins its line in capitals.
8. While the layouts agree, base's own output, pasted whole, never gets a warning of a stray reply.
9. A record that a ration left out waits until base acknowledges messages that carried it, or I
   drop it.
10. An ACK by date has just the effect of the ACK by code that it stands for.
11. If I mend a damaged line as I'm told to, no waiting record is silently lost, within the limits
    under "A damaged log" in README.md.
12. Packing a report again never makes a record wait twice, within the limits under "A damaged log"
    in README.md.

## Other rules that a user would notice

### Layouts and reports
- The limit is from 32 to a billion. Each message spends 24 characters on its heading and checksum,
  or more if there are ten or more messages.
- Lines end with LF or CR LF. A comment is a whole line, so a # after a `choice` is one of its words.
- A field can't be called `limit` or `record`, nor a record `report` or the name of a priority. A
  record may be called ACK, NEED or FULL, and `reply` skips a line that reads as such a record.
- A report is refused if a `\u` escape gives half of a surrogate pair, since no text can hold that.
- The two ends' layouts may differ in limit and priorities, but nothing else. Base keeps messages
  of another layout, prints no record of them, and sends no reply.

### Packing
- A character of a text that's outside the basic SMS alphabet costs two for each of its UTF-8 bytes.
- Among records of one priority, earlier ones get the room first, and one that doesn't fit is passed
  over for a shorter one. If there are records, late or not, and none can be sent, `pack` refuses,
  so no message is spent and nothing is queued.
- With no ration, a report is refused if its messages' numbers would leave no room under the limit.
  A limit of 32 carries 19,998 packed characters, and one of 41 carries a billion.
- `pack` names each of the report's own records that it leaves out, but only the urgent late ones.
- Packing the same report in the same way from the same baseline gives the same messages.
- Of the reports that have had an ACK or a FULL, the latest-packed decides the baseline. It is the
  baseline if the last of those pasted for it was an ACK, and otherwise there's none. A report that's
  packed again into the same messages keeps its first place in that order.
- After a change of layout, the next report goes in full.
- Late records are differences from the baseline, but never become part of one.

### At base
- A message has to be pasted as one unbroken word. Other words around it are ignored, unless they
  have a message's numbers or heading, which makes them damaged messages.
- Base prints fields in the layout's order. Comments, spacing and needless quotes aren't sent.
- A record may run on into the next message, and is only printed once all of it has arrived.
- A rationed report is complete without what was left out, so base acknowledges it, even if an
  urgent record was left out and both ends exit with 3.
- Several convoys can share one base log, but a report doesn't say whose it is unless a field does.

### The queue
- A report stays the same one when the layout's priorities change, or its kinds or fields are added
  to, reordered or given other formats. So `pack` may call a record urgent that `queue` lists as
  routine. `queue` prints fields in today's order, or in the old one if it can't read them.
- A correction is another report even if only a priority was written differently, and `--drop` can
  only give up both reports' records. If the layout's priorities come to make the two equal, the
  priorities that are written in the text say which one is being packed. If they're equal when the
  correction is first packed, they're one report for good.
- A report's place among those of its date comes from its first packing, with or without a ration.
- `pack` counts the records that wait once it's done, including those that it has just sent. It does
  so when it refuses too, unless it couldn't read the layout, the report or the log.
- A record that base has already acknowledged doesn't begin to wait when a ration leaves it out. The
  exception is one that can't be compared, after its `queue report` line was deleted.
- An ACK of messages from before the queue counts for any report of their date that they could have
  been packed from, if the layout and priorities are unchanged when that report is packed again.

### Replies
- `reply` has no ration. Of the parts that it prints, lower numbers are more urgent.
- A proper reply may be indented. The digits and letters of the words after it may be of any script,
  and one word may get a warning both as a later word and as a stray reply.
- After an ACK that isn't followed, every word that begins with a logged code or date gets a warning.
- A reply that begins its line in capitals but can't be read, such as `ACK Kcuz1.`, is called
  damaged and not stray. So is `ACK 2027-01-07.` or `ACK 2027-02-30`, whose warning gives the date.
- A proper request's own code and numbers are never a stray reply, even in `NEED stack 10-12`.
- A paste that's refused for having no proper reply still gets a warning for each stray one.

### The log
- Deleting a log costs a report in full, the earlier messages and any waiting records.
- A damaged line is only called safe to delete at base, or if it's one word that looks like a
  message, above a queue that has lost no report's line.
- Comments that are added to a log aren't kept. On the convoy, one is called damaged if it could be
  what's left of a queue line, as when it has a date followed by a number.

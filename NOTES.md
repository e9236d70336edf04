# Notes

## Open questions
- SPEC.md gives no format for records, layouts, messages or replies, and no character limit. All
  of them are this program's own, and the limit is a line of the layout.
- If an urgent record is too long for the ration, may routine ones use the room? It's taken that
  they may not, since "routine records are left out before urgent ones".

## Rules that must always hold
1. A complete set of messages, pasted in any order, gives back every field just as I wrote it.
2. No message is longer than the limit, whichever way it's going.
3. A difference is never applied to the wrong earlier report.
4. When messages are rationed, no record is sent while a more urgent one is left out.
5. A lost, damaged or stray message never puts a wrong record in my report, and base asks for
   exactly the parts that it lacks.
6. The convoy only sends differences from a report that base has acknowledged.

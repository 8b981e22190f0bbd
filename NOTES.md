# Notes

## Open questions about the spec
1. **Is a penalty owed on the dot?** "Falls at exactly six hours" is taken to mean yes, and each further half hour is taken to start on its dot too. So 5:59 without a meal earns none, 6:00 to 6:29 earns one, and 6:30 earns two. Many contracts pay only once the minute has passed. If this one does, a meal called at exactly six hours is overpaid here.
2. **Do the amounts start over after a meal?** They escalate "until they eat", so yes: a second late meal is priced from the first step again.
3. **What if the rate-book file is edited or removed while the server runs?** Reading it again after a crash would change the answers, which the spec forbids. So the server reads the file once, and the C module loads, and reloads, those same bytes. New rates need a restart.
4. **What does a period past the last listed step cost?** The same as the last step.
5. **Which names are the same person?** Only those that differ in case, in padding or in how an accent was typed. So `Ana Ruiz` is paid again if a second line has two spaces, a no-break space or an invisible character in her name, and so is Turkish `Işık` as `IŞIK`. Looser matching, or an employee number, would stop that. And someone who works in two classifications in a day needs two names.
6. **Does `END` need a line ending?** Not as a connection's last bytes, since many editors leave it off. So a report that's cut off just after the first three letters of a name like `ENDO` is priced without the rest of its crew. Requiring the ending would stop that, and refuse those editors' files.
7. **How large can a real report be?** The limits allow 5,000 people on 100-hour shifts, whose answer is about 15 MB. If all 128 connections send two of those and read nothing, the server holds 4.5 GB and keeps others waiting for about a minute, and with less memory it refuses their reports. Lower limits on a crew or a shift would stop that.
8. **Should a C module that misbehaves without crashing be restarted?** Only a crash reloads it. One that stays frozen, or keeps giving bad quotes, has every report refused until someone kills its process. The alternative is for the server to exit, and be restarted by whatever runs it.

## Rules that must always hold
1. My first penalty falls exactly six hours after my call, or after the end of my last real meal, and I get one more for each further half hour started.
2. A break shorter than the rate book's minimum never resets my clock.
3. My total is exactly the sum of my classification's amounts for the periods that I reached, and the day's total is exactly the sum of everyone's.
4. The amounts are never negative, and never go down from one period to the next.
5. Wrapping later never lowers my total.
6. A crash of the C module changes nobody's answer.
7. A report is priced whole or refused whole, and nothing that one coordinator sends changes another's answer.

## Other rules that a user would notice
- Each break is judged by itself, so two short ones back to back aren't a meal. The clock runs on through them.
- A line's times are H:MM or HH:MM, up to 99:59, and never go backwards. They're wall-clock times with no zone, so on a night when the clocks change, write them all as if the clocks hadn't.
- A name may appear once in a report, whatever its case or however its accents were typed (but see question 5). Namesakes need something to tell them apart. A name can't have a comma or a control character.
- A classification has to be spelled exactly as in the rate book. One that no report could spell, because it isn't UTF-8 or has a tab in it, loads without complaint.
- Blank lines are skipped, but count in line numbers, which start again with each report.
- A report whose connection ends before `END`, one of more than 5,000 lines, and one with a line of more than 1,024 bytes, counting its line ending, are refused, and the connection is closed.
- If the C module fails ten times in a row on one person, or leaves a question unanswered for ten seconds, the report is refused with "try again later", and the server carries on. Every coordinator waits meanwhile.
- 128 coordinators are served at once, and more wait their turn. A connection is closed after ten silent minutes, or after a minute of not reading its answer. An answer that's small enough for the network to hold counts as read.
- The C module's failures are logged to standard error. If nobody reads that, its lines are dropped, and no coordinator waits for it.
- A rate book that's missing or invalid stops the server from starting, with exit code 2. A port that's in use does so with 1.
- The server ends with exit code 101 if the C module crashes while it's first loading, or if the helper process that starts the module is killed.
- The server saves nothing, and a signal stops it at once. An answer is whole only once its `TOTAL` or `REFUSED` line has ended. Otherwise send the report again.

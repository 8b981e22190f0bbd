# Meal Penalty Rate Book

A server that prices the meal penalties in a film shoot's wrap report. A penalty falls six hours after call or the last real meal, and again each half hour until the crew member eats or wraps. The amounts come from an older C module (legacy/), which holds the union's rate book in a sandboxed process of its own. If that crashes, the server reloads it and asks again.

## Running it
Building needs a C compiler. Keep tmp/main.foreign beside the program.

    stet build
    tmp/main examples/rates.txt --listen 127.0.0.1:7400

There's no sign-in or encryption, so listen only where the production office can connect. Send a report over TCP, with netcat or just bash:

    exec 3<>/dev/tcp/127.0.0.1/7400; cat examples/report.txt >&3; sed -E '/^(TOTAL|REFUSED)/q' <&3

## Reports and answers
A report has a line for each person, and then `END`. A line gives the name, the classification, the call, the start and end of each meal or break, and the wrap. After midnight the hours keep counting, so 00:40 is `24:40`.

    Ana Ruiz, grip, 07:00, 13:45, 14:15, 20:15
    Bo Chen, camera operator, 07:00, 12:00, 12:30, 18:00
    Cy Okafor, performer, 18:00, 22:00, 22:20, 24:40
    END

The answer gives each person's number of penalties and their total, and then when each penalty fell and its amount. The day's total comes last.

    CREW Ana Ruiz, grip, 3, 25.00, 13:00 7.50, 13:30 10.00, 20:15 7.50
    CREW Bo Chen, camera operator, 0, 0.00
    CREW Cy Okafor, performer, 2, 60.00, 24:00 25.00, 24:30 35.00
    TOTAL 85.00

If any line has a mistake, nobody is priced. The answer is an `ERROR line N: …` for each such line, and then `REFUSED …`. One connection may send any number of reports.

## The rate book
Amounts are in cents, up to 100000000, and may not go down. The last one prices every later period too. `minimum_meal` is in minutes, from 1 to 1440. A line that begins with `#` is a comment.

    minimum_meal 30
    class grip: 750 1000 1250

## How sure you can be
**Proved,** for any shift once it has been read, and any rates that pass the check below:
- A person's total is exactly the sum of the amounts for the periods reached, where the first falls at exactly six hours and one more with each half hour started.
- The amounts never go down from one half hour to the next.
- A break shorter than the minimum changes nobody's total.
- Moving a wrap later never lowers a total.
- No penalty falls after wrap, in the first six hours, or after a real meal has begun and less than six hours after its end. No two are less than half an hour apart.
- A priced report has as many people as it had crew lines, and the day's total is the sum of theirs.

**Checked on every call:** the C module's amounts are cents that are in range, never negative and never going down. An answer that fails this isn't used.

**Only tested:** that the C module reads the rate book correctly, that each person is priced by their own classification, reading reports, wording answers, and keeping coordinators apart. So is recovery from a crash, for which test/crashes.py kills the real module under load.

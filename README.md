# Meal Penalty Rate Book

A server that prices the meal penalties in a film shoot's wrap report. A penalty falls six hours after call or the last real meal, and again each half hour until the crew member eats or wraps. The amounts come from an older C module (legacy/), which holds the union's rate book in a sandboxed process of its own. If that crashes, the server reloads it and asks again.

## Running it
Building needs a C compiler. Keep tmp/main.foreign beside the program. Allow it 256 open files, or a full server may have none left to reload the module with.

    stet build
    tmp/main examples/rates.txt --listen 127.0.0.1:7400

There's no sign-in or encryption, so listen only where the production office can connect. Send a report over TCP, with netcat or just bash:

    exec 3<>/dev/tcp/127.0.0.1/7400; cat examples/report.txt >&3; sed -E '/^(TOTAL|REFUSED)/q' <&3

## Reports and answers
A report has a line for each person, and then `END`. A line gives the name, the classification, the call, the start and end of each meal or break, and the wrap. After midnight the hours keep counting, so 00:40 is `24:40`.

    Ana Ruiz, grip, 07:00, 13:45, 14:15, 20:15
    Bo Chen, camera operator, 07:00, 12:00, 12:30, 18:00
    Cy Okafor, performer, 18:00, 22:00, 22:20, 24:40
    END

The answer gives each person's number of penalties and their total, and then when each penalty fell and its amount. The day's total comes last.

    CREW Ana Ruiz, grip, 3, 25.00, 13:00 7.50, 13:30 10.00, 20:15 7.50
    CREW Bo Chen, camera operator, 0, 0.00
    CREW Cy Okafor, performer, 2, 60.00, 24:00 25.00, 24:30 35.00
    TOTAL 85.00

If any line has a mistake, nobody is priced. The answer is an `ERROR line N: …` for each such line, and then `REFUSED …`. One connection may send any number of reports.

## The rate book
Amounts are in cents, up to 100000000, and may not go down. The last one prices every later period too. `minimum_meal` is in minutes, from 1 to 1440. A line that begins with `#` is a comment.

    minimum_meal 30
    class grip: 750 1000 1250

## How sure you can be
**Proved,** from a report's lines to the text of its answer, for any rates that pass the check below:
- *Reading.* A line is accepted just when it's well formed, its times are in order and its name isn't already on the report. The name, classification, call, meals and wrap are then the ones written. Every line that isn't blank is kept, under its own number.
- *Penalties.* A person gets exactly the penalties that the rule gives, each with its time and amount: the first at exactly six hours, and one more with each half hour started. Their total is the sum of those, and the day's total is the sum of everyone's.
- *Harm.* Whenever someone has worked six hours without a real meal, a penalty has fallen in the last half hour. None falls after wrap, in the first six hours, or after a real meal has begun and less than six hours after its end. No two are less than half an hour apart, and the amounts never go down from one half hour to the next.
- *Changes to a shift.* A break shorter than the minimum changes no penalty. Moving a wrap later keeps every penalty, and never lowers the total.
- *Pricing.* A priced report has one person for each line, in order, priced from that line by what the C module quoted for their classification. Unless asking the module fails, a report is priced just when it has no mistake, and a refusal lists every line that has one, and no other.
- *Wording.* The answer is laid out as above, with the names, counts, times and amounts that were worked out. Each time and amount reads back as the same number.
- Taking a line apart, and working out a shift's penalties, never panic. The other proofs are about calls that finish, and don't rule out a panic elsewhere.

**Checked on every call:** the C module's minimum meal is in range, and its amounts are cents that are in range, never negative and never going down. A quote that fails this isn't used.

**Only tested,** since the proofs stop at the C module and at the connection:
- That the C module reads the rate book correctly, on generated books.
- Recovery from a crash, and giving up only after ten failures. test/crashes.py kills the real module when it's idle, when a question is waiting for it and under load. It checks every step of three classifications, and the minimum meal. test/logs.py kills it as it reloads, with a log that nobody reads.
- That a slow module changes no answer, and a frozen one gets a report refused after ten seconds (test/hangs.py).
- Cutting a connection's bytes into lines and reports, and sending each answer to its own coordinator. That's compared with a plain model, as several take turns.
- The limits on sizes, connections and time.
- Which reason an `ERROR` line gives, and that it's listed once and in order.
- Which spellings count as the same name, and which characters as padding or as unsafe to print. The proofs take those from the same library as the code.

# Cancellation Policy Codes

Hotel suppliers send a travel agency their cancellation policies as terse codes, such as `14D1N_3D50P_NS100P`. `cancellation` is a terminal command for the agents who get those codes, and for the travelers whom they advise. It says in plain sentences until when cancelling is free, and exactly what it costs after that.

It can also lay out a whole trip in your own time, compare two policies and put codes into a normal form. It's proved that the charges and deadlines are worked out as the policy says. Printing them is only tested, and so is reading times, the command line and a trip's file. [What's proved](#whats-proved) has the details.

## Explain a code
Build the program once, in this folder, with `stet release -o out/cancellation`. Then give `explain` the arrival in the hotel's time, the hotel's time zone, and the room's code and nightly prices. Prices are joined by `+`, so that 1,200 can't be mistaken for two nights.

    $ out/cancellation explain --arrival 2027-11-02T15:00 --zone Europe/Paris --room 14D1N_3D50P_NS100P 120+120+130.50
    Arrival is on Tuesday 2 November 2027 at 15:00 (UTC+01:00). All times are the hotel's (Europe/Paris).
    The stay costs 370.50.

    Before Tuesday 19 October 2027 at 15:00 (UTC+02:00), cancelling is free.
    From Tuesday 19 October 2027 at 15:00 (UTC+02:00), cancelling costs 120.00.
    From Saturday 30 October 2027 at 15:00 (UTC+02:00), cancelling costs 185.25.
    Not showing up costs 370.50, the full price.

All the times are on the hotel's clock, each with the offset that's in force at that moment. If the hotel's clocks never change, you can give its `--offset` from UTC in place of `--zone`.

Repeat `--room` to see what it costs to cancel several rooms together. They share the hotel and the arrival, and each has its own code, prices and number of nights.

    $ out/cancellation explain --arrival 2027-03-10T15:00 --offset +09:00 --room 14D1N 120+120 --room 7D25P_NS100P 90+90
    Arrival is on Wednesday 10 March 2027 at 15:00. All times are the hotel's (UTC+09:00).
    The stay costs 420.00.

    Before Wednesday 24 February 2027 at 15:00, cancelling is free.
    From Wednesday 24 February 2027 at 15:00, cancelling costs 120.00.
    From Wednesday 3 March 2027 at 15:00, cancelling costs 165.00.
    Not showing up costs 300.00.

### What a code means
A code is a list of terms joined by `_`, in any order and in either case, and a term may be repeated.

| Term | Meaning |
|-|-|
| `14D1N` | From 14 days before the arrival, cancelling costs the first night. `2N` would be the first two, even if their prices differ. |
| `3D50P` | From 3 days before the arrival, it costs 50 percent of the stay instead. |
| `3D150A` | From 3 days before the arrival, it costs a fixed 150.00 for the room's whole stay, or the room's price if that's less. |
| `NS100P` | Not showing up costs the whole stay. Without an `NS` term, it costs the same as the term nearest to the arrival. |

An amount is written like one nightly price, as in `NS99.50A`, and is in the prices' currency. Cancelling is free before the first deadline.

## Lay out a trip
`trip` says what it costs to cancel several bookings, and how long you can wait. It reads a file that has a line for each room, with a name, the arrival, the hotel's zone or offset, the code and the prices. Rooms with the same name are one booking. Here, `--zone` or `--offset` is for *your* clock.

    $ echo 'Paris, 2027-11-02T15:00, Europe/Paris, 7D1N, 100+100' > trip.txt
    $ echo 'Tokyo, 2027-11-09T15:00, +09:00, 3D100P, 120+120' >> trip.txt
    $ out/cancellation trip trip.txt --zone America/New_York
    The trip costs 440.00. Times are yours (America/New_York), or the hotel's after its name.
    Paris: arrival is on Tuesday 2 November 2027 at 15:00 (UTC+01:00). The stay costs 200.00.
    Tokyo: arrival is on Tuesday 9 November 2027 at 15:00 (UTC+09:00). The stay costs 240.00.

    Before Tuesday 26 October 2027 at 09:00 (UTC-04:00), cancelling is free.
    From Tuesday 26 October 2027 at 09:00 (UTC-04:00), cancelling costs 100.00.
      Paris: from Tuesday 26 October 2027 at 15:00 (UTC+02:00), cancelling costs 100.00.
    From Tuesday 2 November 2027 at 19:00 (UTC-04:00), cancelling the rest is free.
      Paris: from Wednesday 3 November 2027 at 00:00 (UTC+01:00), it's too late to cancel.
    From Saturday 6 November 2027 at 02:00 (UTC-04:00), cancelling the rest costs 240.00.
      Tokyo: from Saturday 6 November 2027 at 15:00 (UTC+09:00), cancelling costs 240.00, the full price.
    From Tuesday 9 November 2027 at 10:00 (UTC-05:00), it's too late to cancel.
      Tokyo: from Wednesday 10 November 2027 at 00:00 (UTC+09:00), it's too late to cancel.

    Paris: not showing up costs 100.00.
    Tokyo: not showing up costs 240.00, the full price.

A booking closes at the first moment when its hotel's clock is past the arrival's date. It has then been used or missed, and leaves the total.

For a quote, add `--at now`, or `--at` and a time on your clock that's typed like an arrival. The total and every booking's state then replace all that happens up to and including that moment.

    $ out/cancellation trip trip.txt --zone America/New_York --at 2027-11-02T19:00
    The trip costs 440.00. Times are yours (America/New_York), or the hotel's after its name.
    Paris: arrival is on Tuesday 2 November 2027 at 15:00 (UTC+01:00). The stay costs 200.00.
    Tokyo: arrival is on Tuesday 9 November 2027 at 15:00 (UTC+09:00). The stay costs 240.00.

    On Tuesday 2 November 2027 at 19:00 (UTC-04:00), cancelling the rest is free.
      Paris: it's too late to cancel.
      Tokyo: cancelling is free.
    From Saturday 6 November 2027 at 02:00 (UTC-04:00), cancelling the rest costs 240.00.
      Tokyo: from Saturday 6 November 2027 at 15:00 (UTC+09:00), cancelling costs 240.00, the full price.
    From Tuesday 9 November 2027 at 10:00 (UTC-05:00), it's too late to cancel.
      Tokyo: from Wednesday 10 November 2027 at 00:00 (UTC+09:00), it's too late to cancel.

    Paris: not showing up costs 100.00.
    Tokyo: not showing up costs 240.00, the full price.

## Compare two codes
`compare` sets two codes side by side for the same stay. It calls one more generous only if it never costs more, even for a no-show, and sometimes costs less.

    $ out/cancellation compare 3D1N 7D50P --arrival 2027-03-10T15:00 --offset +09:00 --prices 90+90
    Arrival is on Wednesday 10 March 2027 at 15:00. All times are the hotel's (UTC+09:00).
    The stay costs 180.00.

    Before Wednesday 3 March 2027 at 15:00, cancelling is free under both.
    From Wednesday 3 March 2027 at 15:00, cancelling costs 0.00 under the first and 90.00 under the second.
    From Sunday 7 March 2027 at 15:00, cancelling costs 90.00 under both.
    Not showing up costs 90.00 under both.

    The first policy is more generous for this stay.

## Normalize codes
`normalize` prints each code in its normal form. That is in capitals, has its deadlines from the earliest to the latest, leaves out those that change nothing, and ends with `NS`. It writes an amount with two decimals, and free as `0P`.

    $ out/cancellation normalize 3d050p_7d1n_14d1n_30d0n 3d150a_ns0a
    14D1N_3D50P_NS50P
    3D150.00A_NS0P

## Limits
- Prices have no currency. They're added up as they are, so all those of one stay or trip must be in the same one, and nothing warns you if they aren't.
- A code is taken at its word. `NS100P` is free to cancel at any time, even after the arrival. A later term can cost less than an earlier one: on a stay of one night, `14D1N_3D50P` asks for the whole price from 14 days out, and for half from 3 days.
- A closed booking's no-show charge is in no total, so "cancelling the rest" leaves out what you may owe for a stay that you missed.
- `--offset` is one fixed offset, with no daylight saving. If the clocks change, a deadline on the other side of that change is shown with the wrong offset, and you could miss it by converting it. So use `--zone` for any clock that changes, whether it's the hotel's or yours.
- The program has edition 2026f of IANA's zone rules built in, so it doesn't know of changes that were announced later.
- `Etc/GMT+9` means UTC-09:00, since IANA's fixed zones have their signs reversed. For nine hours ahead of UTC, give the offset `+09:00`.
- A file that's cut short in its last price can't be told from a whole one. If `120+120` is cut to `120+1`, the stay costs 121.00.
- A file that isn't UTF-8 is refused whole, with no line number.
- An invisible character that isn't a space, a control character or a byte-order mark is part of a name. So a zero-width space before `# ` leaves a room counted, though it looks commented out.

## The fine print
[NOTES.md](NOTES.md) has the smaller rules that aren't given here.

### Times
- `explain`, `compare` and `trip` each take exactly one of `--zone` and `--offset`. A zone may have any of IANA's names that has a slash, and it must be spelled exactly.
- The arrival is one time on the hotel's clock. So a check-in window such as `15:00-18:00` is refused, as is an arrival with an offset or a zone of its own.
- A term begins at the first moment when the hotel's clock shows its deadline or later. So a time that comes twice means the first, and one that's skipped means the moment of the jump: a skipped 02:30 in Paris is printed as 03:00.
- An arrival that comes twice also means the first, but one that's skipped is refused.

### A trip's file
- Commas separate the five fields, with no quoting. The name can't be empty, and the others are read as `explain` reads them.
- Spaces around a field, blank lines and comments are ignored. So is a byte-order mark, wherever it is. Tabs and no-break spaces count as spaces.
- A line is a comment if its first character after any spaces is `#`. But it's a bad line if it has exactly five fields and no space directly after that `#`, since it could be meant as a room. So put a space after `#` for a comment, and don't begin a name with `#`. `#note` is a comment, and `Room #2` is a name.
- LF, CRLF and a lone CR each end one line, in any mix, and line numbers count them so. Any other control character except a tab, or Unicode's line or paragraph separator, makes its line bad, even a comment.
- Lines with the same name, wherever they are, are rooms of one booking. They must give the same arrival and zone or offset, letter for letter.
- Names are the same if they differ only in the kind or number of spaces between words, or in spellings that Unicode calls canonically equivalent, such as `ô` as one character or two. The name is printed as its first line spells it.
- All else counts, including case and accents. So names that look alike in other ways, as with a Latin and a Cyrillic `o`, are separate bookings.
- Bookings are listed in the order of their first lines.

### Bad input
On bad input, each command prints only a message on standard error, and exits with 2.

`trip` refuses a file that can't be read, has no rooms or has a bad line, in which case it names the first. It also refuses a typed `--at` that your clock skips or shows twice, a total that's too large, and a time that would be printed outside the years 0 to 9999 on either clock.

## What's proved
A proof covers every input, where a test tries only some. The proofs cover how codes and prices are read, and how charges and deadlines are worked out. The rules below, apart from the one on crashes, leave three things to the tests:
- **Other input.** The proofs start once the command line, its times and offsets, and a trip's file have been read.
- **The zones' rules.** The proofs hold whatever those rules are, but don't show that they match the real clocks. With `--offset`, they assume that the clock never changes.
- **Printing.** It isn't proved that a date, an offset or an amount is printed as it was worked out, except for an amount in a normal form.

**Codes**
- A code is accepted exactly when every term is well formed and within its limits, and no two contradict each other. Order, case, repeats and leading zeros make no difference. [src/grammar.stet](src/grammar.stet) says what a code's text means.
- The penalty for cancelling is that of the latest deadline that has been reached, and nothing before the first. A no-show gets the `NS` term's penalty, or else the last deadline's.
- An amount in a code is read to the exact cent, and the normal form writes that very amount.
- Normalizing never changes what you'd pay. The normal form of any accepted code is accepted too, and has the same penalty at every moment and for a no-show.

**Charges**
- Each price is read to the exact cent.
- A room's charge is exactly the price of its first nights, its percentage to the nearest cent, or the lesser of its fixed amount and its price.
- No charge is negative or above the price of the stay, for one room or several.
- At every moment, and for a no-show, the merged charge is the sum of the rooms' own charges.
- A policy is judged more generous exactly when it never costs more and sometimes costs less, counting a no-show. Two are judged the same exactly when they always cost the same.

**Deadlines**
- The arrival is the date and time that you typed, and one with an offset of its own is refused. So is one that the hotel's clock skips.
- A term begins at the first moment when the hotel's clock shows its deadline or later. It's dated with that very moment, and with the offset that the hotel has then.

**Sentences of `explain` and `compare`**
- Whenever you cancel, one of the sentences covers that moment, and it has the right charge. The dates are in order, and the charge changes at each one.
- The no-show's sentence has the no-show's charge, and nothing is called free unless it is.

**Trips**
- A booking closes at the first moment when its hotel's clock is past the arrival's date, which is after the arrival and every deadline. Until then, it costs what `explain` works out for that moment.
- At every moment, the total is the sum of the open bookings' charges, in the timeline and in a quote. It's never above the trip's price, and leaves out no-shows.
- The timeline has every booking's new charges and its closing, each at the right moment. The moments are in order, and none comes twice.
- A quote has each booking's charge at that moment, or says that it has closed. It keeps every later change, and no others.
- Converting a change to your clock keeps its moment, and uses the offset that you have then. The charges and their moments are worked out without your clock.
- In the years 1 to 9998, a well-formed `--at` is accepted exactly when your clock shows it once, and it means that moment.
- Only a charge of 0.00 is worded as free, and only what has closed as too late.
- These rules are about what `trip` works out. That each printed line gets the right time and charge, and so says "free" or "too late" only when it should, is only tested.

**Crashes**
- No input makes the program panic, by overflow or in any other way. That leaves out running out of memory, and output that can't be written.

## What's only tested
- **Reading times.** Tests check how the text of an arrival or an offset is read. They check that an arrival is refused if it isn't written to the minute or is followed by a second time or a zone's name, and that a time is refused for its year just when it's outside the calendar.
- **Zones.** Tests check that a zone is found by its name, and that a name without a slash is refused. The zones' rules are IANA's, and are only tested for a few places.
- **Wording.** Tests check the printed dates, offsets and amounts, "Before" and "From", "the full price", which of two charges is called the first, the sentence for each verdict, and the messages for bad input.
- **The command line.** Tests check that it needs exactly one of `--zone` and `--offset`, splits the prices at `+`, passes each code and its prices to the proved parts, and prints their lines.
- **A trip's file.** Tests check its line endings, comments, byte-order marks and control characters, how names gather rooms into bookings, and that the first bad line is named.
- **A trip's report.** Tests check that bookings are listed in order and only when they change. They also check the arrival and no-show lines, "the rest" and `--at now`.
- **The normal form's spelling.** Tests check that it's in capitals, has no leading zeros, gives an amount two decimals and ends with `NS`.

Besides examples, the tests run all four commands on generated input, against slow models that share no code with the program. They try the years 0 to 9999, twelve changes of the clocks, and trip files with every kind of line. The models' stays are short and cheap, and each of their trips has at most one zone, so large amounts and trips across several zones are only tested by examples.

## Working on the program
A change has to pass `stet prove --thorough`, and then `stet test --thorough --scripts`. Start reading at src/main.stet. Each module begins by saying what it's for, and any tests of its own are beside it. The tests of whole commands are in src/commands/, the models are in src/model*.tests, and the scripts in test/ run the built program, on very large input too.

# Cancellation Policy Codes

`cancellation` turns hotel cancellation codes into dated deadlines and exact charges. It also merges several rooms into one timeline, normalizes codes, compares two policies and lays out a whole trip in your own time.

Build it with `stet release -o out/cancellation`.

## Codes
A code is a list of terms joined by `_`, in any order and in either case, and a term may be repeated.

| Term | Meaning |
|-|-|
| `14D1N` | From 14 days before the arrival, cancelling costs the first night. `2N` would be the first two, even if their prices differ. |
| `3D50P` | From 3 days before the arrival, it costs 50 percent of the stay instead. |
| `3D150A` | From 3 days before the arrival, it costs a fixed 150.00 for the room's whole stay, or the room's price if that's less. |
| `NS100P` | Not showing up costs the whole stay. Without an `NS` term, it costs the same as the term nearest to the arrival. |

An amount is written like one nightly price, as in `NS99.50A`, and is in the prices' currency. Cancelling is free before the first deadline. [NOTES.md](NOTES.md) has the finer points.

## Explain
Give the arrival in the hotel's time, the hotel's zone or its offset from UTC, and each room's code and nightly prices. Prices are joined by `+`, so that 1,200 can't be mistaken for two nights. The arrival is one time on the hotel's clock, so a check-in window such as `15:00-18:00` is refused, as is an arrival with an offset or a zone of its own.

`explain` and `compare` each take exactly one of these:
- `--zone Europe/Paris` follows the hotel's clock as it changes. The name is IANA's, is spelled exactly and has a slash. The program has edition 2026f of IANA's zone rules built in, so it doesn't know of changes that were announced later.
- `--offset +09:00` is one fixed offset, with no daylight saving. If the hotel's clocks change between a deadline and the arrival, that deadline is shown with the wrong offset, and you could miss it by converting it. Use `--zone` for such a hotel.

    $ out/cancellation explain --arrival 2027-03-10T15:00 --offset +09:00 --room 14D1N_3D50P_NS100P 120+120+130.50
    Arrival is on Wednesday 10 March 2027 at 15:00. All times are the hotel's (UTC+09:00).
    The stay costs 370.50.

    Before Wednesday 24 February 2027 at 15:00, cancelling is free.
    From Wednesday 24 February 2027 at 15:00, cancelling costs 120.00.
    From Sunday 7 March 2027 at 15:00, cancelling costs 185.25.
    Not showing up costs 370.50, the full price.

Repeat `--room` to see what it costs to cancel all the rooms together. They share the hotel and the arrival, and each has its own code, prices and number of nights.

    $ out/cancellation explain --arrival 2027-03-10T15:00 --offset +09:00 --room 14D1N 120+120 --room 7D25P_NS100P 90+90
    Arrival is on Wednesday 10 March 2027 at 15:00. All times are the hotel's (UTC+09:00).
    The stay costs 420.00.

    Before Wednesday 24 February 2027 at 15:00, cancelling is free.
    From Wednesday 24 February 2027 at 15:00, cancelling costs 120.00.
    From Wednesday 3 March 2027 at 15:00, cancelling costs 165.00.
    Not showing up costs 300.00.

With a zone, each time has the offset that's in force at that moment.

    $ out/cancellation explain --arrival 2027-11-02T15:00 --zone Europe/Paris --room 7D1N_1D100P 100+100
    Arrival is on Tuesday 2 November 2027 at 15:00 (UTC+01:00). All times are the hotel's (Europe/Paris).
    The stay costs 200.00.

    Before Tuesday 26 October 2027 at 15:00 (UTC+02:00), cancelling is free.
    From Tuesday 26 October 2027 at 15:00 (UTC+02:00), cancelling costs 100.00.
    From Monday 1 November 2027 at 15:00 (UTC+01:00), cancelling costs 200.00, the full price.
    Not showing up costs 200.00, the full price.

A term begins at the first moment when the hotel's clock shows its deadline or later. So a time that comes twice means the first, and one that's skipped means the moment of the jump: a skipped 02:30 in Paris is printed as 03:00. An arrival that comes twice also means the first, but one that's skipped is refused.

## Normalize
The normal form is in capitals, has its deadlines from the earliest to the latest, leaves out those that change nothing, and ends with `NS`. It writes an amount with two decimals, and free as `0P`.

    $ out/cancellation normalize 3d050p_7d1n_14d1n_30d0n 3d150a_ns0a
    14D1N_3D50P_NS50P
    3D150.00A_NS0P

## Compare

    $ out/cancellation compare 3D1N 7D50P --arrival 2027-03-10T15:00 --offset +09:00 --prices 90+90
    Arrival is on Wednesday 10 March 2027 at 15:00. All times are the hotel's (UTC+09:00).
    The stay costs 180.00.

    Before Wednesday 3 March 2027 at 15:00, cancelling is free under both.
    From Wednesday 3 March 2027 at 15:00, cancelling costs 0.00 under the first and 90.00 under the second.
    From Sunday 7 March 2027 at 15:00, cancelling costs 90.00 under both.
    Not showing up costs 90.00 under both.

    The first policy is more generous for this stay.

## Trip
`trip FILE` says what it costs to cancel a whole trip, and how long you can wait. It takes exactly one of `--zone` and `--offset`, for *your* clock. An offset is fixed here too, so use a zone if your clocks change.

Each line of the file is one room: name, arrival, the hotel's zone or offset, code, prices. **All prices must be in one currency,** since they're added up as they are.

    Paris, 2027-11-02T15:00, Europe/Paris, 7D1N, 100+100
    Tokyo, 2027-11-09T15:00, +09:00, 3D100P, 120+120

- Commas separate the five fields, with no quoting. The name can't be empty, and the others are read as `explain` reads them.
- Spaces around a field, blank lines and comments are ignored. So is a byte-order mark, wherever it is. Tabs and no-break spaces count as spaces.
- A line is a comment if its first character after any spaces is `#`. But it's a bad line if it has exactly five fields and no space directly after that `#`, since it could be meant as a room. So put a space after `#` for a comment, and don't begin a name with `#`. `#note` is a comment, and `Room #2` is a name.
- LF, CRLF and a lone CR each end one line, in any mix, and line numbers count them so. Any other control character except a tab, or Unicode's line or paragraph separator, makes its line bad, even a comment.
- Lines with the same name, wherever they are, are rooms of one booking. They must give the same arrival and zone or offset, letter for letter.
- Names are the same if they differ only in the kind or number of spaces between words, or in spellings that Unicode calls canonically equivalent, such as `ô` as one character or two. The name is printed as its first line spells it.
- All else counts, including case and accents. So names that look alike in other ways, as with a Latin and a Cyrillic `o`, are separate bookings.
- Bookings are listed in the order of their first lines.

A booking closes at the first moment when its hotel's clock is past the arrival's date. It has then been used or missed, and leaves the total.

    $ out/cancellation trip trip.txt --zone America/New_York
    The trip costs 440.00. Times are yours (America/New_York), or the hotel's after its name.
    Paris: arrival is on Tuesday 2 November 2027 at 15:00 (UTC+01:00). The stay costs 200.00.
    Tokyo: arrival is on Tuesday 9 November 2027 at 15:00 (UTC+09:00). The stay costs 240.00.

    Before Tuesday 26 October 2027 at 09:00 (UTC-04:00), cancelling is free.
    From Tuesday 26 October 2027 at 09:00 (UTC-04:00), cancelling costs 100.00.
      Paris: from Tuesday 26 October 2027 at 15:00 (UTC+02:00), cancelling costs 100.00.
    From Tuesday 2 November 2027 at 19:00 (UTC-04:00), cancelling the rest is free.
      Paris: from Wednesday 3 November 2027 at 00:00 (UTC+01:00), it's too late to cancel.
    From Saturday 6 November 2027 at 02:00 (UTC-04:00), cancelling the rest costs 240.00.
      Tokyo: from Saturday 6 November 2027 at 15:00 (UTC+09:00), cancelling costs 240.00, the full price.
    From Tuesday 9 November 2027 at 10:00 (UTC-05:00), it's too late to cancel.
      Tokyo: from Wednesday 10 November 2027 at 00:00 (UTC+09:00), it's too late to cancel.

    Paris: not showing up costs 100.00.
    Tokyo: not showing up costs 240.00, the full price.

For a quote, add `--at now`, or `--at` and a time on your clock that's typed like an arrival. The total and every booking's state then replace all that happens up to and including that moment.

    $ out/cancellation trip trip.txt --zone America/New_York --at 2027-11-02T19:00
    ...
    On Tuesday 2 November 2027 at 19:00 (UTC-04:00), cancelling the rest is free.
      Paris: it's too late to cancel.
      Tokyo: cancelling is free.
    From Saturday 6 November 2027 at 02:00 (UTC-04:00), cancelling the rest costs 240.00.
    ...

`trip` refuses a file that can't be read or has no rooms, a bad line (it names the first), a typed `--at` that your clock skips or shows twice, a total that's too large, and a time that would be printed outside the years 0 to 9999.

## Bad input
On bad input, each command prints only a message on standard error, and exits with 2.

## Limits
- Prices have no currency. They're added up as they are, so all those of one stay or trip must be in the same one, and nothing warns you if they aren't.
- A code is taken at its word. `NS100P` is free to cancel at any time, even after the arrival. A later term can cost less than an earlier one: on a stay of one night, `14D1N_3D50P` asks for the whole price from 14 days out, and for half from 3 days.
- A closed booking's no-show charge is in no total, so "cancelling the rest" leaves out what you may owe for a stay that you missed.
- `Etc/GMT+9` means UTC-09:00, since IANA's fixed zones have their signs reversed. For nine hours ahead of UTC, give the offset `+09:00`.
- A file that's cut short in its last price can't be told from a whole one. If `120+120` is cut to `120+1`, the stay costs 121.00.
- A file that isn't UTF-8 is refused whole, with no line number.
- An invisible character that isn't a space, a control character or a byte-order mark is part of a name. So a zero-width space before `# ` leaves a room counted, though it looks commented out.

## What's proved
The proofs cover how codes and prices are read, and how charges and deadlines are worked out. The rules below, apart from the one on crashes, leave three things to the tests:
- **Other input.** The proofs start once the command line, its times and offsets, and a trip's file have been read.
- **The zones' rules.** The proofs hold whatever those rules are, but don't show that they match the real clocks. With `--offset`, they assume that the clock never changes.
- **Printing.** It isn't proved that a date, an offset or an amount is printed as it was worked out, except for an amount in a normal form.

**Codes**
- A code is accepted exactly when every term is well formed and within its limits, and no two contradict each other. Order, case, repeats and leading zeros make no difference. [src/grammar.stet](src/grammar.stet) says what a code's text means.
- The penalty for cancelling is that of the latest deadline that has been reached, and nothing before the first. A no-show gets the `NS` term's penalty, or else the last deadline's.
- An amount in a code is read to the exact cent, and the normal form writes that very amount.
- Normalizing never changes what you'd pay. The normal form of any accepted code is accepted too, and has the same penalty at every moment and for a no-show.

**Charges**
- Each price is read to the exact cent.
- A room's charge is exactly the price of its first nights, its percentage to the nearest cent, or the lesser of its fixed amount and its price.
- No charge is negative or above the price of the stay, for one room or several.
- At every moment, and for a no-show, the merged charge is the sum of the rooms' own charges.
- A policy is judged more generous exactly when it never costs more and sometimes costs less, counting a no-show. Two are judged the same exactly when they always cost the same.

**Deadlines**
- The arrival is the date and time that you typed, and one with an offset of its own is refused. So is one that the hotel's clock skips.
- A term begins at the first moment when the hotel's clock shows its deadline or later. It's dated with that very moment, and with the offset that the hotel has then.

**Sentences of `explain` and `compare`**
- Whenever you cancel, one of the sentences covers that moment, and it has the right charge. The dates are in order, and the charge changes at each one.
- The no-show's sentence has the no-show's charge, and nothing is called free unless it is.

**Trips**
- A booking closes at the first moment when its hotel's clock is past the arrival's date, which is after the arrival and every deadline. Until then, it costs what `explain` works out for that moment.
- At every moment, the total is the sum of the open bookings' charges, in the timeline and in a quote. It's never above the trip's price, and leaves out no-shows.
- The timeline has every booking's new charges and its closing, each at the right moment. The moments are in order, and none comes twice.
- A quote has each booking's charge at that moment, or says that it has closed. It keeps every later change, and no others.
- Converting a change to your clock keeps its moment, and uses the offset that you have then. The charges and their moments are worked out without your clock.
- In the years 1 to 9998, a well-formed `--at` is accepted exactly when your clock shows it once, and it means that moment.
- Only a charge of 0.00 is worded as free, and only what has closed as too late.
- These rules are about what `trip` works out. That each printed line gets the right time and charge, and so says "free" or "too late" only when it should, is only tested.

**Crashes**
- No input makes the program panic, by overflow or in any other way. That leaves out running out of memory, and output that can't be written.

## What's only tested
- Reading the text of an arrival or an offset, and refusing an arrival that isn't written to the minute or that's followed by a second time or a zone's name.
- Refusing a time that's outside the calendar, and accepting a deadline that's inside it.
- Finding a zone by its name, and refusing a name without a slash. The zones' rules are IANA's, and are only tested for a few places.
- The wording: the dates, offsets and amounts as they're printed, "Before" and "From", "the full price", which of two charges is called the first, the sentence for each verdict, and the messages for bad input.
- The command line: needing exactly one of `--zone` and `--offset`, splitting the prices at `+`, passing each code and its prices to the proved parts, and printing the lines.
- In a trip: reading the file, with its line endings, comments, byte-order marks and control characters, matching names to gather its rooms into bookings, naming the first bad line, listing bookings in order and only when they change, the arrival and no-show lines, "the rest" and `--at now`.
- That a normal form is in capitals, has no leading zeros, gives an amount two decimals and ends with `NS`.
- That codes without an amount give the same answers as they did before there were amounts.

Besides examples, the tests run all four commands on generated input, against a model that shares no code with the program and has its own calendar. Codes are typed in any order and case, with repeats and leading zeros. They mix all three penalties, and an amount has up to two decimals and may be above the stay's price. Arrivals are in the years 0 to 9999, with any offset for the hotel, and deadlines are up to 10,000 years out. With `--zone`, arrivals are within a week of twelve changes of the clocks, whose rules the model has written out, and which include jumps of half an hour and of a whole day. The model gives the whole output of `explain` and `compare`, and prices what `normalize` prints beside the code that was typed. Its stays have at most four nights, each under 656.00, and its amounts are at most 3,000.00, so larger ones are only tested by examples and by test/large.sh.

The model also gives the whole output of `trip`, with and without a typed `--at`, for up to four bookings of up to three rooms. Those are within a week of the same twelve changes, or of either end of the calendar. Each of their clocks is that one zone or a fixed offset, so trips across several zones are only tested by examples.

Another model builds trip files from rooms, blanks, comments and bad lines, with any mix of line endings, five kinds of space, and byte-order marks and control characters anywhere. It gives the first bad line, and each booking's name and price. Its names are 15 spellings of 10 names, and every pair of those is tried too.

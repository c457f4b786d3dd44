# Cancellation Policy Codes

`cancellation` turns hotel cancellation codes into dated deadlines and exact charges. It also merges several rooms into one timeline, normalizes codes and compares two policies.

Build it with `stet release -o out/cancellation`.

## Codes
A code is a list of terms joined by `_`, in any order and in either case.

| Term | Meaning |
|-|-|
| `14D1N` | From 14 days before the arrival, cancelling costs the first night. |
| `3D50P` | From 3 days before the arrival, it costs 50 percent of the stay instead. |
| `NS100P` | Not showing up costs the whole stay. Without an `NS` term, it costs the same as the term nearest to the arrival. |

Cancelling is free before the first deadline. [NOTES.md](NOTES.md) has the finer points.

## Explain
Give the arrival in the hotel's time, the hotel's zone or its offset from UTC, and each room's code and nightly prices. Prices are joined by `+`, so that 1,200 can't be mistaken for two nights. The arrival is one time on the hotel's clock, so a check-in window such as `15:00-18:00` is refused, as is an arrival with an offset or a zone of its own.

`explain` and `compare` each take exactly one of these:
- `--zone Europe/Paris` follows the hotel's clock as it changes. The name is IANA's, is spelled exactly and has a slash. The program has edition 2026f of IANA's zone rules built in, so it doesn't know of changes that were announced later.
- `--offset +09:00` is one fixed offset, with no daylight saving. If the hotel's clocks change between a deadline and the arrival, that deadline is shown with the wrong offset, and you could miss it by converting it. Use `--zone` for such a hotel.

    $ out/cancellation explain --arrival 2027-03-10T15:00 --offset +09:00 --room 14D1N_3D50P_NS100P 120+120+130.50
    Arrival is on Wednesday 10 March 2027 at 15:00. All times are the hotel's (UTC+09:00).
    The stay costs 370.50.

    Before Wednesday 24 February 2027 at 15:00, cancelling is free.
    From Wednesday 24 February 2027 at 15:00, cancelling costs 120.00.
    From Sunday 7 March 2027 at 15:00, cancelling costs 185.25.
    Not showing up costs 370.50, the full price.

Repeat `--room` to see what it costs to cancel all the rooms together.

    $ out/cancellation explain --arrival 2027-03-10T15:00 --offset +09:00 --room 14D1N 120+120 --room 7D25P_NS100P 90+90
    Arrival is on Wednesday 10 March 2027 at 15:00. All times are the hotel's (UTC+09:00).
    The stay costs 420.00.

    Before Wednesday 24 February 2027 at 15:00, cancelling is free.
    From Wednesday 24 February 2027 at 15:00, cancelling costs 120.00.
    From Wednesday 3 March 2027 at 15:00, cancelling costs 165.00.
    Not showing up costs 300.00.

With a zone, each time has the offset that's in force at that moment.

    $ out/cancellation explain --arrival 2027-11-02T15:00 --zone Europe/Paris --room 7D1N_1D100P 100+100
    Arrival is on Tuesday 2 November 2027 at 15:00 (UTC+01:00). All times are the hotel's (Europe/Paris).
    The stay costs 200.00.

    Before Tuesday 26 October 2027 at 15:00 (UTC+02:00), cancelling is free.
    From Tuesday 26 October 2027 at 15:00 (UTC+02:00), cancelling costs 100.00.
    From Monday 1 November 2027 at 15:00 (UTC+01:00), cancelling costs 200.00, the full price.
    Not showing up costs 200.00, the full price.

A term begins at the first moment when the hotel's clock shows its deadline or later. So a time that comes twice means the first, and one that's skipped means the moment of the jump: a skipped 02:30 in Paris is printed as 03:00. An arrival that comes twice also means the first, but one that's skipped is refused.

## Normalize
The normal form is in capitals, has its deadlines from the earliest to the latest, leaves out those that change nothing, and ends with `NS`.

    $ out/cancellation normalize 3d050p_7d1n_14d1n_30d0n
    14D1N_3D50P_NS50P

## Compare

    $ out/cancellation compare 3D1N 7D50P --arrival 2027-03-10T15:00 --offset +09:00 --prices 90+90
    Arrival is on Wednesday 10 March 2027 at 15:00. All times are the hotel's (UTC+09:00).
    The stay costs 180.00.

    Before Wednesday 3 March 2027 at 15:00, cancelling is free under both.
    From Wednesday 3 March 2027 at 15:00, cancelling costs 0.00 under the first and 90.00 under the second.
    From Sunday 7 March 2027 at 15:00, cancelling costs 90.00 under both.
    Not showing up costs 90.00 under both.

    The first policy is more generous for this stay.

On bad input, each command prints only a message on standard error, and exits with 2.

## What's proved
**Codes**
- A code is accepted exactly when every term is well formed and within its limits, and no two contradict each other. Order, case, repeats and leading zeros make no difference. [src/grammar.stet](src/grammar.stet) says what a code's text means.
- At every moment, the penalty is that of the latest deadline that was typed and has been reached, or nothing before the first. A no-show's is the `NS` term's, or else the last one.
- Normalizing never changes what you'd pay. The normal form of any accepted code is accepted too, and has the same penalty at every moment and for a no-show.

**Charges**
- Each price is read to the exact cent.
- A room's charge is exactly the price of its first nights, or its percentage to the nearest cent.
- No charge is negative or above the price of the stay, for one room or several.
- At every moment, and for a no-show, the merged charge is the sum of the rooms' own charges.
- A policy is judged more generous exactly when it never costs more and sometimes costs less, counting a no-show. Two are judged the same exactly when they always cost the same.

**Deadlines**
- The arrival is the date and time that you typed, and one with an offset of its own is refused. So is one that the hotel's clock skips.
- A term begins at the first moment when the hotel's clock shows its deadline or later. The time and offset that are chosen for its sentence name that very moment, and that offset is the one in force then.
- These start from the date and time as the `zone` library has read them, and from the offsets that it gives for the zone. They hold whatever the zone's rules are. With `--offset`, they take the hotel's clock to keep that one offset.

**Sentences**
- The right date and charge are chosen for each sentence. Whenever you cancel, the dates lead you to a sentence, which is given the charge for that moment. The dates are in order, and the charge changes at each one.
- The no-show's sentence is given the no-show's charge, and nothing is called free unless it is.
- That a sentence then prints the date, the offset and the amount that it was given is only tested.

**Crashes**
- No input makes the program panic, by overflow or in any other way. That leaves out running out of memory, and output that can't be written.

## What's only tested
- Reading the text of an arrival or an offset, and refusing an arrival that isn't written to the minute or that's followed by a second time or a zone's name.
- Finding a zone by its name, and refusing a name without a slash. The zones' rules are IANA's, and are only tested for a few places.
- The wording: the dates, offsets and amounts as they're printed, "Before" and "From", "the full price", which of two charges is called the first, the sentence for each verdict, and the messages for bad input.
- The command line: needing exactly one of `--zone` and `--offset`, splitting the prices at `+`, passing each code and its prices to the proved parts, and printing the lines.
- That a normal form is in capitals, has no leading zeros and ends with `NS`.

Besides examples, the tests run all three commands on generated input, against a model that shares no code with the program and has its own calendar. Codes are typed in any order and case, with repeats and leading zeros. Arrivals are in the years 0 to 9999, with any offset for the hotel, and deadlines are up to 10,000 years out. With `--zone`, arrivals are within a week of twelve changes of the clocks, whose rules the model has written out, and which include jumps of half an hour and of a whole day. The model gives the whole output of `explain` and `compare`, and prices what `normalize` prints beside the code that was typed. Its stays have at most four nights, each under 656.00, so larger ones are only tested by examples and by test/large.sh.

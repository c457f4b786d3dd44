# Cancellation Policy Codes

`cancellation` turns hotel cancellation codes into dated deadlines and exact charges. It also merges several rooms into one timeline, normalizes codes and compares two policies.

Build it with `stet release -o out/cancellation`.

## Codes
A code is a list of terms joined by `_`, in any order and in either case.

| Term | Meaning |
|-|-|
| `14D1N` | From 14 days before the arrival, cancelling costs the first night. |
| `3D50P` | From 3 days before the arrival, it costs 50 percent of the stay instead. |
| `NS100P` | Not showing up costs the whole stay. Without an `NS` term, it costs the same as the term nearest to the arrival. |

Cancelling is free before the first deadline. [NOTES.md](NOTES.md) has the finer points, and those that are worth confirming with a supplier.

## Explain
Give the arrival in the hotel's time, the hotel's offset from UTC, and each room's code and nightly prices. Prices are joined by `+`, so that 1,200 can't be mistaken for two nights.

    $ out/cancellation explain --arrival 2027-03-10T15:00 --offset +09:00 --room 14D1N_3D50P_NS100P 120+120+130.50
    Arrival is on Wednesday 10 March 2027 at 15:00. All times are the hotel's (UTC+09:00).
    The stay costs 370.50.

    Before Wednesday 24 February 2027 at 15:00, cancelling is free.
    From Wednesday 24 February 2027 at 15:00, cancelling costs 120.00.
    From Sunday 7 March 2027 at 15:00, cancelling costs 185.25.
    Not showing up costs 370.50, the full price.

Repeat `--room` to see what it costs to cancel all the rooms together.

    $ out/cancellation explain --arrival 2027-03-10T15:00 --offset +09:00 --room 14D1N 120+120 --room 7D25P_NS100P 90+90
    Arrival is on Wednesday 10 March 2027 at 15:00. All times are the hotel's (UTC+09:00).
    The stay costs 420.00.

    Before Wednesday 24 February 2027 at 15:00, cancelling is free.
    From Wednesday 24 February 2027 at 15:00, cancelling costs 120.00.
    From Wednesday 3 March 2027 at 15:00, cancelling costs 165.00.
    Not showing up costs 300.00.

## Normalize
The normal form is in capitals, has its deadlines from the earliest to the latest, leaves out those that change nothing, and ends with `NS`.

    $ out/cancellation normalize 3d050p_7d1n_14d1n_30d0n
    14D1N_3D50P_NS50P

## Compare

    $ out/cancellation compare 3D1N 7D50P --arrival 2027-03-10T15:00 --offset +09:00 --prices 90+90
    Arrival is on Wednesday 10 March 2027 at 15:00. All times are the hotel's (UTC+09:00).
    The stay costs 180.00.

    Before Wednesday 3 March 2027 at 15:00, cancelling is free under both.
    From Wednesday 3 March 2027 at 15:00, cancelling costs 0.00 under the first and 90.00 under the second.
    From Sunday 7 March 2027 at 15:00, cancelling costs 90.00 under both.
    Not showing up costs 90.00 under both.

    The first policy is more generous for this stay.

On bad input, each command prints only a message on standard error, and exits with 2.

## What's proved
These hold for the answers that are worked out once the input has been read.
- At every moment, the penalty is that of the latest deadline that has been reached, or nothing before the first. Sorting the terms and dropping the needless ones, as normalizing does, doesn't change that.
- A room's charge is exactly the price of its first nights, or its percentage to the nearest cent.
- No charge is negative or above the price of the stay, for one room or several.
- A term begins at the very moment when the hotel's clock shows its deadline.
- At every moment, and for a no-show, the merged charge is the sum of the rooms' own charges.
- A policy is called more generous exactly when it never costs more and sometimes costs less, counting a no-show. Two are called the same exactly when they always cost the same.

## What's only tested
- Reading codes, prices, offsets and arrivals, and moving an arrival from another offset to the hotel's.
- Writing a normalized code as text that reads back as the same policy.
- Putting the answers into sentences. The whole output of `explain` and `compare` is checked against a separate day-by-day model, on generated inputs.
- That the program doesn't crash. Any arithmetic that isn't proved to fit is checked at run time.

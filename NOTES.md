# Notes

## Rules that must always hold
1. I'm told what the code says for the moment at which I cancel. Every amount is read, worked out and written to the exact cent.
2. I'm never charged more than the price of my stay, or less than nothing.
3. At every moment, a total is the sum of its parts. Several rooms cost the sum of what each would cost me. A trip, in its timeline and in a quote, costs the sum of what `explain` says for its open bookings.
4. Normalizing a code never changes what I'd pay.
5. A policy is called more generous only if it never costs me more, even for a no-show, and sometimes costs me less.
6. The arrival that I'm shown is the time that I typed, or I'm refused.
7. My deadlines are counted and shown on the hotel's clock, wherever I am. With a zone, each printed time and its offset name the very moment at which that charge begins at the hotel.
8. `trip` shows each deadline on my clock as well, and my time and the hotel's beneath it name the same moment. My clock never changes a charge, or when it begins.
9. Every line of my trip's file is a counted room, a blank or a comment, or the file is refused. If it's UTF-8, the refusal names the first bad line.
10. Joining files that each end in a line ending gives the rooms of both, whatever their endings and byte-order marks.

## Other rules
These are the rules that neither SPEC.md nor README.md gives.

### Codes and charges
- A percentage is a whole number, and one above 100 is refused as a likely typing mistake. Its charge is rounded once for each room, and half a cent goes up.
- A penalty above a room's price, in nights or as an amount, costs that room's whole stay, whatever the other rooms cost. `normalize` has no prices, so it keeps such a penalty.
- Two different penalties for one deadline, or for a no-show, are refused. `150A` and `150.00A` are the same penalty, but `150A` and `1N` differ, even if the night costs 150.00.
- `0N`, `0P` and `0A` are all the same penalty, so the normal form of a code that never charges is `NS0P`.
- A price has at most two decimal places, and a night may be free.
- A price, an amount or a total above 92,233,720,368,547,758.07 is refused. Such an amount gets the message for a malformed term.

### Times
- An arrival's date is written as `2027-03-10` or, by its week, as `2027-W10-3`. Then come a `T`, a `t` or one plain space, and the time to the minute, with a colon. Seconds other than `00` are refused, and so is even `Z` or the hotel's own offset.
- `24:00` is the midnight at the end of its day, and has the next day's date. So a booking for `2027-11-02T24:00` is open through 3 November.
- A deadline is a number of calendar days before the arrival, at the arrival's time of day, even if `7D` then isn't 168 hours. Cancelling exactly at a deadline already costs the new charge.
- A term that has begun stays in force when the clock goes back, and a booking that has closed stays closed.
- If a clock skips a whole day, two deadlines can be the same moment. The earlier term then never applies, so it isn't printed and doesn't count in a comparison.
- An arrival outside the years 0 to 9999 is refused, and so is a deadline that's further out than 10,000 years. One that's before the year 0 is refused only if it would be printed, so a trip's quote can be given after it.
- A zone may have an old name, such as `US/Eastern`, and is printed as it was typed.
- A zone's offset is printed with seconds only if it has any. So is a time, such as the 00:44:30 that Monrovia's clock jumped to on 7 January 1972.

### The commands
- Only `--room` may be repeated. Any other option is refused if it's given twice.
- In `explain` and `compare`, the last term has no end, so a `0D` term can decide a comparison by moments after the arrival.
- `compare` exits with 0 whatever its verdict is.
- A deadline at which the charge doesn't change isn't printed. But a trip has one `From` line for each moment at which any booking closes or changes its charge, even if the total stays the same.
- Once any booking has closed, a total says "the rest" and never "the full price", even if that booking was free. A charge of 0.00 is always called free.
- Every booking keeps its arrival and no-show lines in a quote, even if it has closed.
- `--at now` is the current minute, and works in a repeated hour too. The refusal of a typed `--at` never advises an offset, which would be wrong for my clock on one side of the change.

### A trip's file
- All of Unicode's spaces, such as the ideographic one, count as spaces.
- The control characters are U+0000 to U+001F and U+007F to U+009F, and a message gives only the number of one.
- Only the first `#` of a line decides whether it's a comment, so a room that's commented out with `## ` is a bad line.
- If two rooms of one booking differ in arrival, zone or offset, the later line is the bad one. The message spells the name as the booking's first line does.

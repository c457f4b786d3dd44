# Notes

## Rules that must always hold
1. I'm told what the code says for the moment at which I cancel, exact to the cent.
2. I'm never charged more than the price of my stay, or less than nothing.
3. My deadlines are counted and shown on the hotel's clock, wherever I am. `trip` shows them on my clock as well.
4. The timeline for several rooms is, at every moment, the sum of what each room would cost me.
5. Normalizing a code never changes what I'd pay.
6. A policy is called more generous only if it never costs me more, even for a no-show, and sometimes costs me less.
7. The arrival that I'm shown is the time that I typed, or I'm refused.
8. With a zone, each printed time and its offset name the very moment at which that charge begins at the hotel.
9. In a trip, at every moment, each open booking costs what `explain` says, and the total is their sum, in the timeline and in a quote.
10. My time and the hotel's beneath it name the same moment. My clock never changes a charge, or when it begins.
11. An amount in a code is read and written to the exact cent.
12. A code with only `N` and `P` penalties gives the same answers as it did before there were amounts.
13. Every line of my trip's file is a counted room, a blank or a comment, or the file is refused. If it's UTF-8, the refusal names the first bad line.
14. Joining files that each end in a line ending gives the rooms of both, whatever their endings and byte-order marks.

## Other rules
- A later term replaces an earlier one, even if it costs less. On a one-night stay, `14D1N_3D50P` asks for the whole price from 14 days out, and for half from 3 days.
- A deadline falls at the arrival's time of day, so `3D` before 10 March at 15:00 is 7 March at 15:00.
- With no `NS` term, a no-show costs what the last term does.
- In `explain` and `compare`, the last term has no end, and a no-show is priced separately. So `NS100P` prints "At any time, cancelling is free", and a `0D` term can decide a comparison by moments after the arrival.
- `2N` is the first two nights, even if their prices differ.
- The rooms of one `explain`, or of one booking in a trip, share one arrival and one hotel. Each has its own code, prices and number of nights.
- Cancelling exactly at a deadline already costs the new charge.
- `7D` is seven calendar days on the hotel's clock, even if that isn't 168 hours. A term that has begun stays in force when the clock goes back.
- If a clock skips a whole day, two deadlines can be the same moment. The earlier term then never applies, so it isn't printed and doesn't count in a comparison.
- A zone's offset is printed with seconds only if it has any. So is a time, which only has them if the clock jumped to it, as Monrovia's did to 00:44:30 on 7 January 1972.
- Any name with a slash that IANA has is accepted, including old ones such as `US/Eastern` and fixed ones such as `Etc/GMT+5`. It's printed as it was typed.
- An arrival needs a date with dashes and a time of day to the minute, with a colon. Seconds other than `00` are refused. So is any offset or zone of its own, even `Z` or the hotel's.
- `24:00` is the midnight at the end of its day. An arrival is refused if the hotel's date for it is outside the years 0 to 9999.
- A percentage is rounded once for each room, and half a cent goes up.
- A penalty of more nights than a room has costs that room's whole stay.
- So does an amount above that room's price, by rule 2: `3D150A` costs 100.00 for a room of 100.00, whatever the other rooms cost. `normalize` has no prices, so it keeps the amount.
- Percentages are whole numbers, and one above 100 is refused as a likely typing mistake.
- A term may be repeated, but two different penalties for one deadline, or for a no-show, are refused. Amounts with the same value, such as `150A` and `150.00A`, are the same penalty. `150A` and `1N` are different, even if the night costs 150.00.
- `0N`, `0P` and `0A` all mean free. The normal form writes `0P`, so a code that never charges is `NS0P`.
- A deadline at which the amount doesn't change isn't printed.
- Prices have no currency and at most two decimal places. A night may be free. An amount in a code has the same form and limit as a price, and one that's too large gets the message for a malformed term.
- A deadline that would be printed before the year 0 is refused, as is any that's further out than 10,000 years, and a total above 92,233,720,368,547,758.07.
- Only `--room` may be repeated. Any other option is refused if it's given twice.
- `compare` exits with 0 whatever its verdict is.
- In `trip`, a booking closes at the first moment when its hotel's clock is past the arrival's date, and leaves the total. It stays closed if the clock then goes back.
- The arrival's date is the one that's printed, so a booking for `2027-11-02T24:00` is open through 3 November.
- A trip has one `From` line for each moment at which a booking closes or changes its charge, even if the total stays the same.
- Once any booking has closed, a total says "the rest" and never "the full price", even if that booking was free. A charge of 0.00 is always called free.
- Every booking keeps its arrival and no-show lines in a quote, even if it has closed.
- A trip's file is UTF-8, or it can't be read. Unicode's other spaces, such as the ideographic one, count as spaces in it too. Only a plain space can stand between an arrival's date and time.
- The control characters are U+0000 to U+001F and U+007F to U+009F, and a message gives only the number of one. Other invisible characters, such as a joiner or a mark of direction, are part of a name.
- Only the first `#` of a line decides whether it's a comment, so a room that's commented out with `## ` is a bad line.
- If two rooms of one booking differ in arrival, zone or offset, the later line is the bad one. The message spells the name as the booking's first line does.
- A typed `--at` is refused if my clock skips it or shows it twice. The message never advises an offset, which would be wrong for my clock on one side of the change. `--at now` is the current minute, and works in a repeated hour too.
- `trip` refuses a time outside the years 0 to 9999 only if it would print it, on either clock. So a quote can be given after a deadline that's before the year 0.

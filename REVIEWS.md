# Reviews

## 8 January 2027, at c724568
One small bug, in `trip`. None was found in a charge, a deadline or a verdict.

### Bug: a byte-order mark isn't ignored where two trip files were joined
Each of these files begins with a byte-order mark, as some editors and spreadsheets write one. The second has only a room that's commented out.

    printf '\357\273\277Paris, 2027-11-02T15:00, Europe/Paris, 7D1N, 100+100\n' > a.txt
    printf '\357\273\277# Tokyo, 2027-11-09T15:00, +09:00, 3D100P, 120+120\n' > b.txt
    cat a.txt b.txt > trip.txt
    tmp/main trip trip.txt --offset Z --at 2027-11-07T12:00

**Right answer:** the trip costs 200.00, and it's too late to cancel. README.md says that a byte-order mark and lines that begin with `#` are ignored, and doesn't limit the mark to the first line. `cat b.txt a.txt` does give 200.00. Refusing line 2 would at least warn the user.

**What it did:** it counted the comment as a booking, printed "The trip costs 440.00" and "cancelling the rest costs 240.00", and exited with 0.

Likewise, `cat a.txt a.txt` lists two bookings that both look like `Paris`, at 200.00 each, where there should be one at 400.00. If the second has another arrival, it isn't refused.

### For the owner to decide
Each of these follows README.md or NOTES.md, but could hurt a user.

1. **A name that begins with `#` loses its booking without a word.** With the line `#1 Hotel, 2027-11-09T15:00, +09:00, 3D100P, 120+120`, the total is 240.00 too low and the deadline isn't shown. The other way round, a room that's commented out with an indented `#` is still charged.
2. **A file that's cut short in its last price is accepted.** If `120+120` is cut to `120+1`, the stay costs 121.00.
3. **"Free" can be printed after a no-show is due.** For `NS100P`, `explain` says "At any time, cancelling is free". In `trip`, such a booking for `2027-11-02T24:00` is still free to cancel at 23:00 on 3 November. And a closed booking's no-show charge is in no total.
4. **Cancelling later can be cheaper, with no warning.** `14D150A_3D50P` on `100+100` costs 150.00 from 14 days out and 100.00 from 3 days. The owner chose this rule before there were amounts.
5. **A deadline can have the wrong offset.** For Paris on 2 November 2027, `--offset +01:00` puts `7D` an hour late, as README.md warns. `Etc/GMT+9` is accepted and means UTC-09:00, which is 18 hours from what a user may mean. Nothing warns when the built-in zone rules grow old.

### What was tried
- 12,000 random runs of `explain`, `compare` and `trip`, against a new model in Python. They had all three penalties, prices of up to 16 digits, trips across several zones, and arrivals around changes of the clocks in years from 1880 to 9000. All but 204 agreed in full.
- Those 204 look like differences in the zone data, since Python had edition 2025b and the program has 2026f. 28 are before 1970. The other 176 each use one of 13 names in Canada, Morocco, Western Sahara or Moldova. There was no second copy of 2026f to check them against.
- All 553 zone names with a slash that Python has, and 2,366 values of `--at` around changes of the clocks in 9999, a year that the proof leaves out.
- About 120 odd arrivals, offsets, zones and codes, the largest amount and total, and both ends of the calendar.
- Trip files that were empty, cut short, doubled, in UTF-16, with CR endings, behind a link, piped in, replaced while in use, or the program's own output. Control characters in a name are printed as they are.
- Size: 200,000 bookings took 7 s, and one booking of 30,000 rooms with different deadlines took 3 s.

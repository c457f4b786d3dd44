# Reviews

## 8 January 2027, at c724568
One small bug, in `trip`. None was found in a charge, a deadline or a verdict.

### Bug: a byte-order mark isn't ignored where two trip files were joined
Each of these files begins with a byte-order mark, as some editors and spreadsheets write one. The second has only a room that's commented out.

    printf '\357\273\277Paris, 2027-11-02T15:00, Europe/Paris, 7D1N, 100+100\n' > a.txt
    printf '\357\273\277# Tokyo, 2027-11-09T15:00, +09:00, 3D100P, 120+120\n' > b.txt
    cat a.txt b.txt > trip.txt
    tmp/main trip trip.txt --offset Z --at 2027-11-07T12:00

**Right answer:** the trip costs 200.00, and it's too late to cancel. README.md says that a byte-order mark and lines that begin with `#` are ignored, and doesn't limit the mark to the first line. `cat b.txt a.txt` does give 200.00. Refusing line 2 would at least warn the user.

**What it did:** it counted the comment as a booking, printed "The trip costs 440.00" and "cancelling the rest costs 240.00", and exited with 0.

Likewise, `cat a.txt a.txt` lists two bookings that both look like `Paris`, at 200.00 each, where there should be one at 400.00. If the second has another arrival, it isn't refused.

### For the owner to decide
Each of these follows README.md or NOTES.md, but could hurt a user.

1. **A name that begins with `#` loses its booking without a word.** With the line `#1 Hotel, 2027-11-09T15:00, +09:00, 3D100P, 120+120`, the total is 240.00 too low and the deadline isn't shown. The other way round, a room that's commented out with an indented `#` is still charged.
2. **A file that's cut short in its last price is accepted.** If `120+120` is cut to `120+1`, the stay costs 121.00.
3. **"Free" can be printed after a no-show is due.** For `NS100P`, `explain` says "At any time, cancelling is free". In `trip`, such a booking for `2027-11-02T24:00` is still free to cancel at 23:00 on 3 November. And a closed booking's no-show charge is in no total.
4. **Cancelling later can be cheaper, with no warning.** `14D150A_3D50P` on `100+100` costs 150.00 from 14 days out and 100.00 from 3 days. The owner chose this rule before there were amounts.
5. **A deadline can have the wrong offset.** For Paris on 2 November 2027, `--offset +01:00` puts `7D` an hour late, as README.md warns. `Etc/GMT+9` is accepted and means UTC-09:00, which is 18 hours from what a user may mean. Nothing warns when the built-in zone rules grow old.

### What was tried
- 12,000 random runs of `explain`, `compare` and `trip`, against a new model in Python. They had all three penalties, prices of up to 16 digits, trips across several zones, and arrivals around changes of the clocks in years from 1880 to 9000. All but 204 agreed in full.
- Those 204 look like differences in the zone data, since Python had edition 2025b and the program has 2026f. 28 are before 1970. The other 176 each use one of 13 names in Canada, Morocco, Western Sahara or Moldova. There was no second copy of 2026f to check them against.
- All 553 zone names with a slash that Python has, and 2,366 values of `--at` around changes of the clocks in 9999, a year that the proof leaves out.
- About 120 odd arrivals, offsets, zones and codes, the largest amount and total, and both ends of the calendar.
- Trip files that were empty, cut short, doubled, in UTF-16, with CR endings, behind a link, piped in, replaced while in use, or the program's own output. Control characters in a name are printed as they are.
- Size: 200,000 bookings took 7 s, and one booking of 30,000 rooms with different deadlines took 3 s.

## 8 January 2027, second review, at a77bfc3
No new bug was found. The byte-order mark bug above is still open.

### For the owner to decide
No document clearly rules these out, but each could hurt a user. The worst is first.

1. **A comment that ends in a lone CR hides the rooms after it.** README.md only promises CRLF, and `b.txt` below is refused on its own. Joined to another file, it's dropped without a word:

       printf 'Paris, 2027-11-02T15:00, Europe/Paris, 7D1N, 100+100\n' > a.txt
       printf '# Japan\rTokyo, 2027-11-09T15:00, +09:00, 3D100P, 120+120\r' > b.txt
       cat a.txt b.txt > trip.txt
       tmp/main trip trip.txt --offset Z --at 2027-11-07T12:00

   This says that the trip costs 200.00 and that it's too late to cancel, and exits with 0. With Tokyo, the trip costs 440.00, and cancelling the rest costs 240.00.
2. **The advice for a repeated `--at` can put a deadline an hour late.** With `--zone America/New_York --at 2027-11-07T01:30`, the message says to "give your --offset in place of --zone". With `--offset -04:00`, the room `Boston, 2027-11-10T15:00, America/New_York, 3D100P, 200` then costs its full price from "16:00 (UTC-04:00)" that day. That's the right moment, but my clock will show 15:00. README.md warns of fixed offsets, and the message doesn't.
3. **A verdict can rest only on cancelling after check-in time.** `compare 0D100P_NS100P NS100P` calls the second more generous, though both are free until the arrival and charge everything for a no-show. NOTES.md allows this.
4. **Names that look the same can be two bookings.** `Hotel Roma` with a space and with a no-break space are two, as is `Hôtel` in Unicode's two spellings. The total is right, but different arrivals aren't refused. NOTES.md says both that names match letter for letter and that no-break spaces count as spaces. They only do around a field, so one between an arrival's date and time is refused.
5. **Nothing shows that a trip mixes currencies.** Paris at `100+100` and Tokyo at `24000` cost 24200.00. README.md warns of it, and the output doesn't.

### What was tried
- **The last review's open question on zones.** The program's own rules were exported with `tzdata.tzif` and read by Python. In all 553 zones, 365,415 bookings were put around every change of the clocks up to 2044, and in 2100, 2400 and 9998. Every arrival, deadline and closing agreed, on both clocks. So the program reads its rules correctly, and the differences from edition 2025b are in the data. That data still can't be checked here. 14 names differ for future dates: in Canada, Morocco, Western Sahara and Moldova, and also Havana, which stays on UTC-04:00 this winter.
- **"The same answers as before".** 8,000 runs of the four commands on codes without amounts, a quarter of them refused, matched a build from before amounts (e03407a) in output, message and exit code.
- **The commands against each other,** on 2,000 random cases: normalizing twice, reordering rooms, swapping the codes of `compare`, `trip` against `explain`, and a quote at a change and a minute before it. All agreed.
- **README.md's `stet release`,** on a clean clone. It passes, and that build was used for the two items above and for the sizes below.
- **The command line:** about 50 with missing, extra, repeated, reordered or misspelled arguments, or bytes that aren't UTF-8. Also week dates, 32 spellings of an offset, and `--at now` under other values of `TZ`. Output to a full disk ends with a message and exit code 101.
- **Trip files** with a spreadsheet's header, empty row or quotes, a comment after a room, mixed line endings, NULs and invisible characters.
- **Size:** 100,000 deadlines on 100,000 nights took 1 s, and 200,000 rooms in one booking took less. 100,000 bookings in London with the same deadlines took 3 s, but 1.1 GB of memory.

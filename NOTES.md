# Notes

## Open questions
- **May a charge fall as the arrival gets closer?** On a one-night stay, `14D1N_3D50P` asks for the whole price from 14 days out, and for half from 3 days. The code is taken at its word: each term replaces the one before it. A supplier might mean the highest charge so far.
- **At what time of day is a deadline?** At the arrival's time of day, so `3D` before 10 March at 15:00 is 7 March at 15:00. A supplier might count from midnight.
- **What does a no-show cost if the code has no `NS` term?** The same as the term nearest to the arrival, so that no charge is invented. A supplier might mean the whole stay.
- **Which nights does `2N` charge if their prices differ?** The first two, and not the average or the dearest.
- **Can merged rooms have different arrivals or hotels?** No. They share one arrival and one offset, and each has its own code, prices and number of nights.

## Rules that must always hold
1. I'm told what the code says for the moment at which I cancel, exact to the cent.
2. I'm never charged more than the price of my stay, or less than nothing.
3. My deadlines are counted and shown on the hotel's clock, wherever I am.
4. The timeline for several rooms is, at every moment, the sum of what each room would cost me.
5. Normalizing a code never changes what I'd pay.
6. A policy is called more generous only if it never costs me more, even for a no-show, and sometimes costs me less.

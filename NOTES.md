# Notes

## Open questions
- **Does "weekdays" mean Monday to Friday?** It's read that way, as suits commuters. Weekend payments are in the books, but a packing list neither replays them nor allows for them.
- **Does a station put a customer's coins in its tubes before it pays their change?** It's assumed to. One that pays first would keep a few more coins in a full tube, and its boxes would look short of them.
- **Should a refill be refused when the books say that it can't have fitted?** It is, since the spec says that a refill never exceeds a tube's capacity. If the books are wrong, the collector can only record the part that fits.

## Rules that must always hold
1. Every denomination balances coin for coin: each coin that went into a station is in a tube, is in a box or was handed back.
2. A box passes its audit only if every denomination agrees, even when the total value already does.
3. The replay makes exact change whenever the coins in the tubes allow it, and never uses a coin that isn't there.
4. A refill never exceeds a tube's capacity, whether it's planned or recorded.
5. Collectors never see a box's expected total.
6. A payment is counted once, and in the right box, however late or often it's uploaded.

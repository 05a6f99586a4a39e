# Notes

## Open questions for the owner
- **Which rating formula does the game use?** The spec names none. This is Elo with K = 32, from
  1500, rounded to a whole number at each match. Another formula would only change src/rating.stet,
  but must be chosen before real matches are stored.
- **What is a match's "original order"?** Here it's the order in which the game reported it, even if
  its clock times say otherwise.
- **How are ties for a prize place broken?** Here by more wins, and then by the lower player id.
- **Is dropping from first prize to second "losing a prize"?** Here it is, so that player may object.
- **What if new matches change the prize moves, and later ones change them back?** An approval is
  compared with the moves at the moment of annulment, so it counts again then.
- **Does a season ever end?** The spec doesn't say, so matches can be reported and annulled at any
  time. The service doesn't know whether prizes have been paid.

## Rules that must always hold
1. My rating is always what a fresh replay of the remaining matches, in their original order, gives.
2. My match is only thrown out if an engineer confirmed that it overlapped a fault on its server.
   Nothing else about a recorded match ever changes.
3. No annulment takes effect without the approval of someone senior enough for what it does at that
   moment, who isn't the engineer who confirmed it.
4. An annulment moves just the prizes that its approver agreed to. If new matches change who gains
   or loses one, it has to be approved again.
5. An annulment never costs me a prize place until I've been given notice of that loss, my time to
   object has run out, and any objection of mine has been overruled.
6. No other player can read my requests or objections.

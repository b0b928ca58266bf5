# Reviews

## 2027-01-08, at 10e13f2

One small bug, in the search boxes. I found no way to lose a parcel, release one twice or to the wrong resident, or put the same surname in one cubby.

### What I tried
- **The built server:** calls by a visitor, a stranger and a resident; a clerk acting on higher accounts; odd email addresses, pasted lists and cubby labels; 30 corrections of one parcel at once; a kill and restart; and an older release's data.
- **Size:** 3,000 residents, 500 cubbies, 5,000 parcels waiting and 150,000 in the history. The slowest query, a search of the history, took 0.2 s.
- **Mail,** through a relay that refused or put off 40 of 540 addresses. The other 500 got one mail each, after 121 to 122 s. A restart during the wait didn't delay a correction's mail.
- **The page,** in Chromium and in scenes: half-typed and impossible dates, slow and lost replies, pressing again after an outage, and a colleague's correction under an open pickup, move or "Send back". Neither Cancel nor Escape sent a parcel back or loaded the sample.
- 26 pairs of surnames, in several scripts.

### Bugs
**1. Searching the desk's list or the accounts misses rows that show the very words typed.** Minor: no data is harmed.

| Input | Right answer | What it did |
|-|-|-|
| Log one parcel in A1 and one behind the desk. On the desk's list, search for `Behind the desk` or `behind`. | The second parcel. Its Cubby column says that, and `A1` finds the first by the same column. | "No results" |
| Invite Dee as a clerk. Under "Accounts and roles", search for `Clerk`. | Dee. Her Role column says that, and `Member` finds the members. | No rows. `staff` finds her, though her row doesn't show that word. |
| Invite Flo as a manager, and search for `Manager`. | Both managers. | Only the first, whose name is "Manager". Someone checking who has that role gets a short list that looks complete. |

### For the owner to decide
README.md or NOTES.md names these gaps. I tried each, and each could hurt someone.
1. **A clerk can act as any resident, even one who has an address.** A clerk put her own address on Ann's listing, named Ed for Ann's parcel, released it to him and put the address back. Ann's one mail said that her address had been taken off a listing, and nothing of a parcel. Her page does show that Ed collected it. For a resident with no address, the same works and they get no mail. README.md named only that second case, and now has both.
2. **A clerk can correct a parcel away from its owner without a word.** Bo had been mailed about a parcel, which was then corrected to Ed and released. Bo got no further mail, and his page had no trace of it.
3. **Three edits turn a listing into someone else's.** After Ann Lee's given name, surname and address were changed in turn to Zed New's, Zed saw her earlier parcel with its note, "Medicine", and the history said that it had been his.
4. **The wrong resident can still be mailed because of a corrected parcel.** Ann had one parcel from the day before. Another was logged for her and corrected a minute later. She was mailed "You have 1 parcel at the front desk", which is true, but reads as a new arrival.
5. **An account that an older release disabled keeps its named neighbor** after the upgrade, and the desk's list still shows them. Enabling it and disabling it again does withdraw them.
6. **There's no going back after a correction,** except from a backup. An older release refused to start, and this one then opened the data unharmed.

No rule covers these, so I don't count them as bugs.
- The history's search leaves out the "What happened" and "Signed out by" columns, so `mistake` or a clerk's name finds nothing. The history is the only record of 2 above.
- In the field that finds a resident, `obrien` doesn't find O'Brien, though the cubbies count those as one surname. Typing `mary lee` offers Mary Ann Lee ahead of Mary Lee, and `young kim` offers Kim Young ahead of Young Kim. Enter takes the first.
- If a colleague corrects a parcel while "Move to another cubby" is open on it, that form closes without a message. A clerk who has already carried it over isn't told that the move wasn't saved.
- "Don't hand over Ann Lee's UPS box" gives its cubby, but not its tracking number or note, so it could mean either of two such boxes there.
- "Mary Ann" can be listed twice with one surname and unit, if one has two spaces or a non-breaking space in the middle.

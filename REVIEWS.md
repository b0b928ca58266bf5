# Reviews

## 2027-01-08, at 10e13f2

One small bug, in the search boxes. I found no way to lose a parcel, release one twice or to the wrong resident, or put the same surname in one cubby.

### What I tried
- **The built server:** calls by a visitor, a stranger and a resident; a clerk acting on higher accounts; odd email addresses, pasted lists and cubby labels; 30 corrections of one parcel at once; a kill and restart; and an older release's data.
- **Size:** 3,000 residents, 500 cubbies, 5,000 parcels waiting and 150,000 in the history. The slowest query, a search of the history, took 0.2 s.
- **Mail,** through a relay that refused or put off 40 of 540 addresses. The other 500 got one mail each, after 121 to 122 s. A restart during the wait didn't delay a correction's mail.
- **The page,** in Chromium and in scenes: half-typed and impossible dates, slow and lost replies, pressing again after an outage, and a colleague's correction under an open pickup, move or "Send back". Neither Cancel nor Escape sent a parcel back or loaded the sample.
- 26 pairs of surnames, in several scripts.

### Bugs
**1. Searching the desk's list or the accounts misses rows that show the very words typed.** Minor: no data is harmed.

| Input | Right answer | What it did |
|-|-|-|
| Log one parcel in A1 and one behind the desk. On the desk's list, search for `Behind the desk` or `behind`. | The second parcel. Its Cubby column says that, and `A1` finds the first by the same column. | "No results" |
| Invite Dee as a clerk. Under "Accounts and roles", search for `Clerk`. | Dee. Her Role column says that, and `Member` finds the members. | No rows. `staff` finds her, though her row doesn't show that word. |
| Invite Flo as a manager, and search for `Manager`. | Both managers. | Only the first, whose name is "Manager". Someone checking who has that role gets a short list that looks complete. |

### For the owner to decide
README.md or NOTES.md names these gaps. I tried each, and each could hurt someone.
1. **A clerk can act as any resident, even one who has an address.** A clerk put her own address on Ann's listing, named Ed for Ann's parcel, released it to him and put the address back. Ann's one mail said that her address had been taken off a listing, and nothing of a parcel. Her page does show that Ed collected it. For a resident with no address, the same works and they get no mail. README.md named only that second case, and now has both.
2. **A clerk can correct a parcel away from its owner without a word.** Bo had been mailed about a parcel, which was then corrected to Ed and released. Bo got no further mail, and his page had no trace of it.
3. **Three edits turn a listing into someone else's.** After Ann Lee's given name, surname and address were changed in turn to Zed New's, Zed saw her earlier parcel with its note, "Medicine", and the history said that it had been his.
4. **The wrong resident can still be mailed because of a corrected parcel.** Ann had one parcel from the day before. Another was logged for her and corrected a minute later. She was mailed "You have 1 parcel at the front desk", which is true, but reads as a new arrival.
5. **An account that an older release disabled keeps its named neighbor** after the upgrade, and the desk's list still shows them. Enabling it and disabling it again does withdraw them.
6. **There's no going back after a correction,** except from a backup. An older release refused to start, and this one then opened the data unharmed.

No rule covers these, so I don't count them as bugs.
- The history's search leaves out the "What happened" and "Signed out by" columns, so `mistake` or a clerk's name finds nothing. The history is the only record of 2 above.
- In the field that finds a resident, `obrien` doesn't find O'Brien, though the cubbies count those as one surname. Typing `mary lee` offers Mary Ann Lee ahead of Mary Lee, and `young kim` offers Kim Young ahead of Young Kim. Enter takes the first.
- If a colleague corrects a parcel while "Move to another cubby" is open on it, that form closes without a message. A clerk who has already carried it over isn't told that the move wasn't saved.
- "Don't hand over Ann Lee's UPS box" gives its cubby, but not its tracking number or note, so it could mean either of two such boxes there.
- "Mary Ann" can be listed twice with one surname and unit, if one has two spaces or a non-breaking space in the middle.

## 2027-01-08, at 689efe8

A second review of the same code, which looked where the first didn't. It found three minor bugs, and none of them harms a parcel or its record. The first review's bug is still open.

### What I tried
- **The desk's screens, in Chromium:** searching and sorting; odd page numbers in the history's address; typing the next label during a slow save; reload and Back; "Send back" on a row that a delivery pushes off the page; two clerks editing one listing; a clerk demoted during a pickup; and a resident signing in on the desk's browser after a clerk.
- **Layout and size:** phones, long names and labels, and markup in a note. With 3,000 residents, 500 cubbies and 5,000 parcels waiting, each screen and press that I timed took under 0.7 s.
- **Accounts:** joining while invited, inviting twice, a disabled or withdrawn invitation, and a password reset.
- **The data folder:** a second server on it, directly and through a link; swapping it while in use; and a damaged, empty or missing file. Each time the server refused to start or to save. A file that was cut short opened without its lost end, and the log warned of that.
- **Time and mail, in scenes:** screens left open past a last day, a server or relay that's down for days, and a clock that's set back.
- Pasted lists with a byte order mark, other line endings or a repeated address, and wrong values of TZ.
- `stet release` passes. I couldn't try `--verify`, `stet deploy docker` or a backup, since this machine lacks their tools.

### Bugs
**1. Searching the desk's list for a unit can return everyone's parcels.** It matches a date that the rows don't show.

| Input | Right answer | What it did |
|-|-|-|
| In 2027, log a parcel each for units 101, 202, 303 and 404. Search for `202`. | The one for unit 202, as `101` and `303` each find just theirs. No other row shows "202", and each says "now" under Arrived. | All four. `27` gives all four too. |

**2. More searches miss rows that show the very words typed.** These are like the first review's bug, but mending its three cases wouldn't mend them.

| Input | Right answer | What it did |
|-|-|-|
| Ann, Bo and Cy have accounts. Under "Residents", search for `Has an account`. | All three. Their Status column says that, and `No account` finds the others. | Only Ann, in a list that looks complete. |
| A parcel of Ann Lee's, in 101, has left. Search the history for `Ann Lee, 101`. | That parcel. Its For column says exactly that. | No rows, as if she had no history. It's found without the comma. |
| Ann has a standing neighbor and a parcel waiting. Search the desk's list for `standing`. | That parcel, whose row has that mark. | No rows. |

**3. After the server's clock is put right, a resident isn't mailed about new parcels.** This needs a clock that was ahead by more than a few minutes.

| Input | Right answer | What it did |
|-|-|-|
| In a scene, log a parcel for Ann while the clock is a day ahead, and leave it waiting. Put the clock right and restart. Log one more for Ann, and one for Bo. | Both are mailed after about two minutes, as NOTES.md says. | Bo was. Ann had no mail after 23 hours, and had one by 24. |

### For the owner to decide
I tried each of these.
1. **Two rules for corrections clash if the wrong resident is the right one's standing neighbor,** as with two people who share a home. Bo had chosen Ann, and her parcel was corrected to him. She was mailed "You can collect 1 parcel for a neighbor", and had it to collect for him. That seems right, but NOTES.md says without exception that a correction sends nothing to the wrong resident or their neighbors. A standing neighbor whom both had chosen was mailed too.
2. **Mail about parcels is dropped after three days without a relay.** After an outage of 70 hours, Cy was told of an arrival, and Ann that a neighbor had collected hers. After one of 74 hours, neither was, though Cy's parcel still waited. README.md doesn't give this limit.
3. **Resetting a password leaves the neighbors as they were.** Ann's reset ended her old session, but Ed, who had been chosen from it, could still collect. If a thief chose him, she has to notice that on her page, or have the desk disable her account.
4. **One pickup can send many identical mails.** Bo took 12 of Ann's parcels at once, and she got 12 mails.
5. **Inviting someone again can lower their role.** The form starts on "Member", and an invited clerk who is invited again as that becomes a member.
6. **Long text doesn't fit.** In a pickup from a cubby called "Refrigerator", the marks run out of the card, and the wall hides the end of the last day. On a phone, a collector's name of 66 characters pushes the buttons on "My parcels" off the side.

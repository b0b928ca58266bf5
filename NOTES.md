# Notes

## Open questions
None.

## Rules that always hold

### Parcels
- A parcel is released once. Its entry in the log never changes owner and is never erased, and after it has left the room it never changes at all.
- A parcel is released only to its owner, or to its one neighbor at that moment. That's the one who is named for it, or else the owner's standing neighbor, but only on the chosen days and only if the parcel follows them.
- Nobody ever comes to be able to collect another's parcel, except by a choice that its owner made from their own account and that hasn't ended. Working at the desk gives no such right, and a neighbor's own neighbors gain nothing.
- A neighbor, named or standing, is another current resident. Only the owner can withdraw them, unless the owner's address changes, the owner's account is disabled or either of them moves out, and then they're always withdrawn. A parcel whose named neighbor is withdrawn goes on "Only me", and a standing choice ends even before its first day. Nobody else's neighbors change, and undoing the cause brings nobody back.
- Nothing waits for someone who has moved out, so a resident can't be moved out while something does.
- A pickup lists all that the collector may take and nothing else, each under its own cubby. The log records who took each parcel.
- A correction strikes out the wrong entry and adds one for the right resident, whole or not at all. The parcel never waits twice or goes missing, and it keeps its label, its place and its time of arrival. The wrong resident can't then see it or collect it as their own.
- No mail about parcels is lost because the relay was down.

### Cubbies
- No cubby ever has more parcels than it holds, or parcels for two residents with the same surname. That limits a clerk's own choice of cubby, and a resident's change of surname. A cubby that has parcels in it can't be removed.
- A suggested cubby always has room, and no parcel for a different resident with the same surname. If such a cubby already has the resident's parcels, one of those is suggested. Nothing is suggested only when there's no such cubby.

### The directory
- One edit changes at most one of a listing's given name, surname and email address, even a former resident's. Any difference is a change, even of case or spacing, and so is adding or clearing an address. The unit may change with any one.
- An address never comes off a listing without a mail to it being sent or queued. That mail gives no name, unit, parcel or new address.
- No change brings about two current residents with the same name and unit. Case and spaces at the ends are ignored, but accents count. Either of a pair that an older release saved can be changed in any way that makes no new pair.

### Finding things
- A resident whose whole name is typed is never offered below one whose name is different.
- A table's search finds every row that shows the words typed, and no other, leaving aside dates, times and buttons.

### Who may see and do what
- **A visitor** can sign in, or create an account with a code that's mailed to them. Anyone whose address isn't a current resident's sees nothing about the building, unless they work the desk.
- **A resident** sees their own parcels, says who may collect each, and chooses their standing neighbor. They can look up their neighbors' names and units, but not their email addresses or their parcels.
- **A neighbor** sees whose parcels they may collect now and when those came, but no label, and nothing of the owner's others. A standing one also sees who has chosen them and for which days, until that ends. The days show when a home is empty, so only the owner, that neighbor and the desk can learn them.
- **Desk staff** see every parcel. Only they keep the cubbies and the directory, log deliveries, and move, correct and release parcels. **A manager** can also give out roles, and load the sample building into an empty app.

## Other rules

### Placing a parcel
- Surnames are the same if they differ only in case, accents, spaces or punctuation, which includes any kind of apostrophe, as in Saʿid and Sa'id. They look alike if they start with the same four letters, are one letter apart, differ only by a swap of two adjacent letters, or share a word. Two different surnames of one character each never do, going by the same plain letters, so O. is one and Æ is two. Müller and Mueller, or Smith and Smith Jr., only look alike.
- If no cubby with room has the resident's parcels, an empty one is suggested, then a shared one, and last one with a surname that looks alike. A tie goes to the one with the fewest parcels, and then to the first along the wall.
- If no cubby will do, the parcel is kept "behind the desk", which has no limit and may mix surnames. A clerk can also put a bulky parcel there.
- Once a clerk who is logging or moving a parcel has been shown a place, only they can change it. If it stops suiting, the parcel is refused there, and the wall marks a new suggestion.
- Cubbies' labels are compared whatever their case. A row of cubbies that would repeat one is refused whole.

### At the desk
- The desk can move a waiting parcel, send it back to its carrier, or strike it out as logged by mistake. Only a move can be undone.
- A parcel can be corrected any number of times, even in a full cubby, with the same warning about look-alike names as for a delivery. It then follows the right resident's standing neighbor, and neither a named neighbor nor "Only me" carries over or comes back. The history has each wrong entry as "Logged by mistake", with the clerk and the time of the correction.
- If a namesake's parcel stands in the way of a correction, the clerk is told to move this one first. The form stays open if the parcel drops off the list, so that the clerk is told why.
- A hand-over releases nothing if any ticked parcel may not go. If a ticked parcel drops off the list, the clerk has to say that they've kept it back before going on. But if that was by their own press, whose reply was lost, they're told to hand it over.
- A pickup's warnings and refusals about one parcel give its tracking number and note, if it has them. So do the questions before sending back and striking out.
- The desk's list and a pickup mark a standing neighbor as "standing", with the last day if there is one.

### Neighbors
- A waiting parcel follows its owner's standing neighbor, has one neighbor named in their place, or is on "Only me". An owner can name one neighbor for all that's waiting at once. A parcel that an older release saved with nobody named follows.
- A resident has at most one standing neighbor, and can choose one with nothing waiting. A choice may have a first day, a last day, both or neither, and covers each parcel that follows, whenever it arrived. Its form counts the waiting parcels that don't follow, even one that names the same neighbor.
- A neighbor isn't asked to accept. Collecting in person takes no account, so a resident with none, or a disabled one, can collect for themselves and for others.
- On "My parcels", a parcel that follows says "Follows your standing neighbor" only on the chosen days. Before the first it gives the neighbor's name and that day, and otherwise it says "No standing neighbor chosen".
- A resident sees the last 20 of their parcels to have left. The desk's history has them all.

### Mail
- A resident is emailed about two minutes after the last of their parcels is logged or corrected to them. That mail names their standing neighbor, if that neighbor may collect any of what's waiting. They're also emailed when a neighbor collects a parcel, or it's sent back.
- A neighbor who has an address is emailed when parcels become theirs to collect, by the owner's choice, a delivery, a correction or a first day beginning. They get one mail for each owner, about two minutes after the last such event, with the owner's name and unit and a count, but nothing from a label. A change that gives them no new parcel sends and delays nothing.
- A correction mails only the right resident and their standing neighbor, even if that neighbor is the wrong resident or theirs.
- Mail about parcels is written from what's true when it's sent, and one that would count no parcels isn't sent. If the server's clock is put back during its two minutes, it still goes within about five.
- An address that's replaced or cleared is emailed at once, each time, even if it has been put back or its resident has moved out. That mail is tried until it goes, even if the relay refuses it.

### The directory and searching
- A pasted list of residents is added whole or not at all. Anyone whose name and unit are listed already is skipped, even if they've moved out.
- A pasted line is split at tabs if it has one outside quotes, and else at commas. A cell that starts with a double quote, after any spaces, runs to its closing quote, and two quotes inside it stand for one. If it isn't closed on that line, or more than spaces follow it, the list is refused with the line's number. Any other quote is kept, and every cell loses the spaces at its ends, even a quoted one.
- A listing's status is the first of these that applies: "Moved out", "Disabled", "Invited" (until the invitation is accepted, even once it has expired), "Has an account" and "No account".
- A field that finds a resident offers up to 30 whose name and unit have each word typed, whatever its case and accents. A name is also found without its apostrophes or hyphens, but a unit isn't.
- That field offers first those whose whole name is typed, alone or with their unit before or after it. Of those, a name with just the punctuation typed comes first, so `Pat Obrien` offers Pat Obrien and then Pat O'Brien. Last come the others who are only found without an apostrophe or a hyphen. A tie goes to the one with the most whole words typed, and then by the alphabet.
- A table's search finds a word even within another, whatever its case and accents, but not in a column that's hidden. A comma that's typed parts two words, and one that's shown is skipped, so `Lee,4A` finds Ann Lee in 4A and `1000` finds "1,000".

# Notes

## Open questions
None.

## Rules that always hold

### Parcels
- A parcel is released once. After it has left the room, its record never changes.
- A parcel is released only to its owner, or to its one neighbor at that moment. That's the one who is named for it, or else the owner's standing neighbor, but only on the chosen days and only if the parcel follows them.
- Nobody ever comes to be able to collect another's parcel, except by a choice that its owner made from their own account and that hasn't ended. Working at the desk gives no such right, and a neighbor's own neighbors gain nothing.
- A named neighbor is another current resident. Only the owner can withdraw them, unless the owner's address changes, the owner's account is disabled or the neighbor moves out, and then they're always withdrawn. Whatever the cause, that leaves the parcel on "Only me".
- A standing neighbor is another current resident. The choice lasts until its last day is over, or the owner ends or replaces it. It also always ends, even before its first day, if the owner's address changes, the owner's account is disabled or either of them moves out. Undoing that brings nothing back.
- Disabling an account always withdraws the neighbors on its resident's waiting parcels and ends their standing choice, and touches nobody else's. Enabling it brings nobody back.
- Nothing waits for someone who has moved out.
- A pickup lists all that the collector may take and nothing else, each under its own cubby. The log records who took each parcel.
- A parcel's entry in the log never changes owner, and is never erased. A correction strikes out the wrong entry and adds one for the right resident.
- A correction happens whole or not at all. The parcel never waits twice and never goes missing, and it keeps its label, its place and its time of arrival.
- Once a parcel is corrected, the wrong resident can't see it or collect it as their own.
- No mail about parcels is lost because the relay was down.

### The directory
- One edit changes at most one of a listing's given name, surname and email address. Adding or clearing an address is a change, and the unit may change with any one.
- An address never comes off a listing without a mail to it being sent or queued. That mail gives no name, unit, parcel or new address.
- No change brings about two current residents with the same name and unit.

### Finding things
- A resident whose whole name is typed is never offered below one whose name is different.
- A table's search finds every row that shows the words typed, and no other, leaving aside dates, times and buttons.

### Cubbies
- A suggested cubby always has room, and never holds parcels for a different resident with the same surname.
- If such a cubby already has the resident's parcels, one of those is suggested. Nothing is suggested only when no cubby will do.
- No cubby ever has more parcels than it holds, or parcels for two residents with the same surname.
- A cubby that has parcels in it can't be removed.

### Who may see and do what
- **A visitor** can sign in, or create an account with a code that's mailed to them.
- **Someone whose email address isn't in the directory** sees nothing about the building.
- **A resident** sees their own parcels, says who may collect each, and chooses their standing neighbor. They can look up their neighbors' names and units, but not their email addresses or their parcels.
- **A named neighbor** sees whose parcel they may collect and when it came, but not what's on its label.
- **A standing neighbor** sees who has chosen them and for which days, until that ends. They see the parcels that they may collect now as a named neighbor does, and learn nothing of the owner's others. The days show when a home is empty, so only the owner, that neighbor and the desk can learn them.
- **Desk staff** see every parcel. Only they keep the cubbies and the directory, log deliveries, and move, correct and release parcels.
- **A manager** is desk staff who can also give out roles, and load the sample building into an empty app.

## Other rules
- An account belongs to the resident who has its email address, so no two current residents may share one. An account's own address never changes.
- No two cubbies have the same label, whatever its case. A row of cubbies that would repeat one is refused whole.
- Surnames are the same if they differ only in case, accents, spaces or punctuation, which includes any kind of apostrophe, as in Saʿid and Sa'id. They look alike if they start with the same four letters, are one letter apart, differ only by a swap of two adjacent letters, or share a word. Two different surnames of one character each never do, going by the same plain letters, so O. is one and Æ is two. Müller and Mueller, or Smith and Smith Jr., only look alike, and share a cubby if no other will do.
- A field that finds a resident offers up to 30 whose name and unit have each word typed, whatever its case and accents. A name is also found without its apostrophes or hyphens, but a unit isn't.
- It offers first those whose whole name is typed, alone or with their unit before or after it. Of those, a name with just the punctuation typed comes first, so `Pat Obrien` offers Pat Obrien and then Pat O'Brien. Last come the others who are only found without an apostrophe or a hyphen. A tie goes to the one with the most whole words typed, and then by the alphabet.
- In all four tables, a row is found when each word typed occurs in its cells' text, even within a word, whatever its case and accents. A column that's hidden isn't searched. A comma that's typed parts two words, and one that's shown is skipped, so `Lee,4A` finds Ann Lee in 4A and `1000` finds "1,000".
- If no cubby with room has the resident's parcels, an empty one is suggested, then a shared one, and last one with a surname that looks alike. A tie goes to the one with the fewest parcels, and then to the first along the wall.
- A clerk may overrule the suggestion, but only with another cubby that has room and nobody of the same surname.
- If no cubby will do, the parcel is kept "behind the desk", which has no limit and may mix surnames. A clerk can also put a bulky parcel there.
- Once a clerk who is logging or moving a parcel has been shown a place, only they can change it. If it stops suiting, the parcel is refused there, and the wall marks a new suggestion.
- Two listings have the same name and unit if their given names, surnames and units differ only in case or in spaces at the ends. Accents count. A pair that an older release saved still opens, and either can be moved out, or edited in any way that makes no new pair.
- Any difference in a name counts as a change in an edit, even of case or spacing, and a former resident's listing has the same limit.
- A resident can't be renamed to the surname of someone whose cubby they share, until the parcels are moved.
- A parcel has at most one named neighbor, who is another resident and needs no account. They aren't asked to accept, and the owner can still collect it.
- A waiting parcel follows its owner's standing neighbor, has a neighbor named for it in their place, or is on "Only me". Its owner can switch freely, and can name one neighbor for all that's waiting at once. A new parcel follows, and so does one that an older release saved with nobody named.
- A resident has at most one standing neighbor, who needs no account, and can choose one with nothing waiting. On the chosen days that neighbor may collect each parcel that follows them, whenever it arrived.
- A choice may have a first day, a last day, both or neither. Days are whole and inclusive, in the server's time zone. A last day that has passed or comes before the first is refused, and the old choice then stays.
- If the server starts in another time zone, each choice that hasn't ended keeps its dates, in the new zone. One that has ended stays ended.
- On "My parcels", a parcel that follows says "Follows your standing neighbor" only on the chosen days. Before the first it gives the neighbor's name and that day, and otherwise it says "No standing neighbor chosen".
- The form for choosing counts the waiting parcels that won't be covered. Those are all that don't follow, even one that names the same neighbor.
- The desk's list and a pickup mark a standing neighbor as "standing", with the last day if there is one. A hand-over is judged at the moment that it's made.
- The clerk knows who is at the desk by sight or by an ID, and the app trusts them to pick the right name.
- The desk can move a waiting parcel, send it back to its carrier, or strike it out as logged by mistake. Only a move can be undone.
- The desk can correct a waiting parcel to another current resident, any number of times, with the same warning about look-alike names as for a delivery. The history has each wrong entry as "Logged by mistake", with the clerk and the time of the correction.
- A correction is refused for the resident it's already logged for, anyone who has moved out, an entry that has left or been corrected, and a resident whose surname is that of someone else with another parcel in its cubby. In that last case the clerk is told to move the parcel first, and the form offers no move. A full cubby is no obstacle. The form stays open if the parcel drops off the list, so that the clerk is told why.
- A corrected parcel follows the right resident's standing neighbor, as a new one does. Neither a named neighbor nor "Only me" carries over, or comes back if it's corrected back.
- The sample building can't be unloaded. Its first resident gets the manager's email address, and the rest have none.
- A pickup releases just the parcels that are ticked, and none of them if any may not go. If a ticked parcel drops off the list, the clerk has to say that they've kept it back before going on. But if that was by their own press, whose reply was lost, they're told to hand it over.
- A pickup's warnings and refusals about one parcel give its tracking number and note, if it has them. So do the questions before sending back and striking out.
- A resident sees the last 20 of their parcels to have left, but none that was logged by mistake. The desk's history has them all.
- Changing a resident's email address withdraws the neighbors that they've named, since the old address may have been a stranger's.
- An address that's replaced or cleared is emailed at once, each time, even if it has been put back or its resident has moved out. If the relay is down or refuses that mail, it's tried until it goes. A first address, a refused edit and a move out send nothing.
- A resident whose account is disabled can still collect in person, for themselves and wherever others have named or chosen them.
- A resident can be moved out only when nothing is waiting for them. They then get no parcels, are withdrawn wherever they're named, and see nothing of the building.
- A resident is emailed about two minutes after the last of their parcels is logged or corrected to them, if any is still waiting, whatever time their earlier parcels carry. They're also emailed when a neighbor collects one, or it's sent back. The mail about arrivals names their standing neighbor, if that neighbor may collect any of what's waiting.
- After a correction, the right resident's standing neighbor is mailed as usual, even if that's the wrong resident or their neighbor. Otherwise it sends nothing to the wrong resident or their neighbors. As after a strike-out, a mail that was already on its way to one of them counts only the other parcels, and isn't sent if there are none.
- A neighbor who has an address, standing or named, is emailed when parcels become theirs to collect: by the owner's choice, a delivery, a correction or a first day beginning. They get one mail for each owner, about two minutes after the last such event. It has the owner's name and unit, how many of that owner's parcels they may collect by then, and nothing from a label. If that's none, it isn't sent.
- A change that gives a neighbor no parcel that they couldn't already collect sends them nothing and delays nothing, as when they're named again or their last day is moved.
- Mail about parcels, to owners and neighbors, is tried for as long as the relay is down, and is written from what's true when it's sent. If the relay refuses one, it's dropped.
- If the server's clock is put back during a mail's two minutes, that mail still goes within about five.
- A pasted list of residents is added whole or not at all. Anyone whose name and unit are listed already is skipped, even if they've moved out.
- In a pasted list, a cell that starts with a double quote, after any spaces, runs to its closing quote, and two quotes inside it stand for one. If it isn't closed on that line, or more than spaces follow it, the list is refused with the line's number. Any other quote is kept.
- A pasted line is split at tabs if it has one outside quotes, and else at commas. Every cell loses the spaces at its ends, even a quoted one.
- A listing's status is the first of these that applies: "Moved out", "Disabled", "Invited" (until the invitation is accepted, even once it has expired), "Has an account" and "No account".

# Reviews

## 2027-01-08, at d66d5d6

I read the code, and drove the built site in Chromium. I tried:
- Odd tax rates, numbers in English and Spanish browsers, odd names, and links that were cut short or tampered with.
- Two tabs, merging a copy twice, Undo and Redo, replacing an order twice, and killing the browser.
- Printing in light and dark mode, a buying list of 230 parts, and lists of 480 repairs, where Pack took up to 2 s.
- 420 random steps on 30 small clubs, against a separate calculation. No piece was promised twice, the slips added up to the total with its tax, and each suggestion had the most repairs that fit.

### Bugs, worst first

**1. The part form tells members to put the tax in the price, so they pay it twice.**
- Input: in the example, set the sales tax to 6. Go to Parts, and edit Water pump. The form says "Put any tax and delivery in the price, so that the members share those too." Do so, by changing $98.00 to $103.88.
- Right: the form doesn't ask for tax in the price. The ticket says that prices are "entered and shown without tax", and README.md agrees. The total is $387.97, and Caridad pays $168.12.
- Seen: the form gives that advice with a rate set. Following it gives a total of $394.20, and Caridad pays $174.36, with no warning.

**2. If another tab renames a part, saving an open repair form changes which part the repair takes.**
- Input: open the example in two tabs. In the first, edit "Stop the overheating", and choose Off the road. In the second, rename Water pump to "Water pump, Ford". Save the first.
- Right: only the urgency changes, and it's still 4 of 12 repairs and $369.69. README.md says that each tab "saves only the fields that were changed in it".
- Seen: the form won't save until it's given a price and a weight for "Water pump", and doesn't say that the part was renamed. Given $98 and 3900 g, it lists a second pump and moves the repair to it. The packed pump comes out, which leaves 3 of 12 and $271.69. A toast says that the repair is no longer complete.
- Also seen: if the second tab goes on to rename Fuel pump to "Water pump", Save on an *untouched* form moves the repair to that $56.00 part without asking, again leaving 3 of 12 and $271.69.

**3. After a power cut, a link can say that it was opened when it wasn't.** This is rare, and none of my own work was lost.
- Input: in a new browser profile, rename the example's club to "My club", and pack Left headlamp. Kill the browser within 3 s. Start it again at a link to another order, "Member copy".
- Right: the page offers Keep mine, Replace mine and Merge, as it does if the kill comes 8 s later.
- Seen, 8 times of 8: the page asks nothing, and says "Opened the order from Member copy." But it shows My club, the copy is neither current nor kept, and the link is gone from the address. Someone who trusts the toast has missed that member's repairs.

### For the owner to decide

These follow README.md, or fall outside it, but could hurt someone. I tried each but the first, which follows from bug 1.
- **Older prices may already include tax.** The advice in bug 1 was there before the rate was. Setting a rate on an order whose members followed it taxes those parts twice. Should the trip form warn of that?
- **Only one replaced order is kept.** Choose Replace mine on two members' links in a row, and reload. Your own order is gone for good, and the offer didn't say that it would be.
- **A member pays for a pack that someone else chose.** In the example at 6%, add a pack of Fuel filters by hand, as Raúl might for his own car. Lázaro, who gets no repair, owes $3.85. The papers do warn of it.
- **A merge puts two people of one name on one slip.** A copy's new car, owned by "raul", is listed under Raúl and billed to him. The car form points this out, but the merge doesn't, and hides the copy's spelling.
- **Members who type over the example's cars collide.** If Eva and Ana each turn the Bel Air into their own car, a merge offers only to change Eva's into Ana's, and can't keep both.
- **A merge with nothing to tick can't be confirmed, so its matches aren't remembered.** Rename a repair that matched only by name, and merge that copy again. It offers to add the old title as a new repair.
- **Another tab can close a half-filled form.** Remove a car there, and the repair that's being typed for it vanishes without a word. Undo brings back the car, but not the form.

# Reviews

## 2027-01-08, at d66d5d6

I read the code, and drove the built site in Chromium. I tried:
- Odd tax rates, numbers in English and Spanish browsers, odd names, and links that were cut short or tampered with.
- Two tabs, merging a copy twice, Undo and Redo, replacing an order twice, and killing the browser.
- Printing in light and dark mode, a buying list of 230 parts, and lists of 480 repairs, where Pack took up to 2 s.
- 420 random steps on 30 small clubs, against a separate calculation. No piece was promised twice, the slips added up to the total with its tax, and each suggestion had the most repairs that fit.

### Bugs, worst first

**1. The part form tells members to put the tax in the price, so they pay it twice.**
- Input: in the example, set the sales tax to 6. Go to Parts, and edit Water pump. The form says "Put any tax and delivery in the price, so that the members share those too." Do so, by changing $98.00 to $103.88.
- Right: the form doesn't ask for tax in the price. The ticket says that prices are "entered and shown without tax", and README.md agrees. The total is $387.97, and Caridad pays $168.12.
- Seen: the form gives that advice with a rate set. Following it gives a total of $394.20, and Caridad pays $174.36, with no warning.

**2. If another tab renames a part, saving an open repair form changes which part the repair takes.**
- Input: open the example in two tabs. In the first, edit "Stop the overheating", and choose Off the road. In the second, rename Water pump to "Water pump, Ford". Save the first.
- Right: only the urgency changes, and it's still 4 of 12 repairs and $369.69. README.md says that each tab "saves only the fields that were changed in it".
- Seen: the form won't save until it's given a price and a weight for "Water pump", and doesn't say that the part was renamed. Given $98 and 3900 g, it lists a second pump and moves the repair to it. The packed pump comes out, which leaves 3 of 12 and $271.69. A toast says that the repair is no longer complete.
- Also seen: if the second tab goes on to rename Fuel pump to "Water pump", Save on an *untouched* form moves the repair to that $56.00 part without asking, again leaving 3 of 12 and $271.69.

**3. After a power cut, a link can say that it was opened when it wasn't.** This is rare, and none of my own work was lost.
- Input: in a new browser profile, rename the example's club to "My club", and pack Left headlamp. Kill the browser within 3 s. Start it again at a link to another order, "Member copy".
- Right: the page offers Keep mine, Replace mine and Merge, as it does if the kill comes 8 s later.
- Seen, 8 times of 8: the page asks nothing, and says "Opened the order from Member copy." But it shows My club, the copy is neither current nor kept, and the link is gone from the address. Someone who trusts the toast has missed that member's repairs.

### For the owner to decide

These follow README.md, or fall outside it, but could hurt someone. I tried each but the first, which follows from bug 1.
- **Older prices may already include tax.** The advice in bug 1 was there before the rate was. Setting a rate on an order whose members followed it taxes those parts twice. Should the trip form warn of that?
- **Only one replaced order is kept.** Choose Replace mine on two members' links in a row, and reload. Your own order is gone for good, and the offer didn't say that it would be.
- **A member pays for a pack that someone else chose.** In the example at 6%, add a pack of Fuel filters by hand, as Raúl might for his own car. Lázaro, who gets no repair, owes $3.85. The papers do warn of it.
- **A merge puts two people of one name on one slip.** A copy's new car, owned by "raul", is listed under Raúl and billed to him. The car form points this out, but the merge doesn't, and hides the copy's spelling.
- **Members who type over the example's cars collide.** If Eva and Ana each turn the Bel Air into their own car, a merge offers only to change Eva's into Ana's, and can't keep both.
- **A merge with nothing to tick can't be confirmed, so its matches aren't remembered.** Rename a repair that matched only by name, and merge that copy again. It offers to add the old title as a new repair.
- **Another tab can close a half-filled form.** Remove a car there, and the repair that's being typed for it vanishes without a word. Undo brings back the car, but not the form.

## 2027-01-08, second review, at 9a80e3b

The code hasn't changed since the review above, so its three bugs are still open. I drove the built site in Chromium, looking where that review didn't. I tried:
- Several links in a row in one tab, a link over a half-filled form, and files that were renamed, empty, cut short or in another encoding.
- Blocked, full and damaged storage, a frozen tab, and killing the browser after an Undo, a swap or work in two tabs.
- Opening the page offline at a link, over plain HTTP, and from a host that hangs or fails.
- Double clicks, held keys, Ctrl+Z inside dialogs, accents typed with a dead key, a small phone, and the Parts table's pages and search.
- 100 random clubs of ten repairs, 75 of them with **Urgent first**, against every possible choice. Each suggestion was the best that fit, and **Repack** was offered just when it should be, 48 times.
- 480 repairs with 1,440 parts, where a click took up to 2.5 s, as README.md says. The 88 tests that `stet test --js` can run also pass.

### Bugs, worst first

**1. Every link after the first that's opened in a tab wipes Undo, even with Keep mine.**
- Input: make links with **Share** in other browsers, for orders named Eva, Ana and Raul. In the example, paste Eva's link into the address bar, and choose Keep mine. Remove Caridad's car. Paste Ana's link into the same tab, choose Keep mine, and press Undo.
- Right: the car comes back, for 4 of 12 repairs and $369.69, as it does if Ana's link is the first. README.md says that changes can be undone "until the page is reloaded or another tab changes it". Nobody asked for a reload, and there's no other tab.
- Seen: Undo is disabled, with no warning. The car and its two repairs are gone for good, which leaves 3 of 10 and $243.80.
- Also seen: this makes "Only one replaced order is kept", above, easier to fall into. Name your order "My club". Paste Eva's link and then Ana's, choosing Replace mine for each. One Undo would still save it. Paste Raul's link, and choose *Keep mine*. My club is now neither current, kept nor reachable by Undo.

**2. Add a part erases a mistyped price or weight on another line.** This is small, since the form can't be saved until they're typed again.
- Input: add a repair, and name a new part, "Radiator". Type "$120" as its price and "4 kg" as its weight. Press **Add a part**. "12,50" and "2.5" are erased too.
- Right: a second line appears, and the first stays as typed, to be corrected. That's what Save and a change of urgency do with it.
- Seen: both fields are emptied. For each, a notice says "This page has changed, and your text may not have been saved", and quotes it, but doesn't say what was wrong with it. The notices stay after the form is closed, and show in later forms until they're dismissed.

### For the owner to decide

These follow README.md, or fall outside it, but could hurt someone. I tried each.
- **A merge can't be told that two parts of one name differ, even by renaming both.** Eva's Ford takes a $120 "Radiator", and Ana's Cadillac a $200 one. Merge Eva's copy. From Ana's, take just her car, and leave the repair until the names are put right. Rename yours "Radiator, Ford", have her rename hers "Radiator, Cadillac", and merge her copy again. Her repair still comes in with "Radiator, Ford" at $120, and the only other choice is to turn Eva's part into hers. The line does name the part, but whoever misses that flies in the wrong one. Should a match be remembered when nothing that uses it was ticked?
- **Take out also removes packs that someone chose.** In the example, add a second pack of Hose clamps by hand, toward Raúl's repairs. Take out Caridad's "Stop the overheating". Both packs come out, without a word. Removing a repair leaves such packs, "since someone chose them".
- **A link overwrites a saved order that can't be read, without asking.** I cut the saved text short by hand. The page warned of it, but the next link took its place with no offer, and nothing was kept. I found no way to damage it by ordinary use.
- **A toast can offer an Undo that does nothing.** Remove a car, and change the order in another tab within the ten seconds that the toast stays. Pressing its Undo closes it, and the car stays removed, without a word.
- **On a phone, a form's refusal can be out of sight.** At 360 × 640, edit "Stop the overheating", change its first part to "Fan belts", and press Enter. Nothing seems to happen, since "“Fan belts” is listed twice" is below the foot of the screen.

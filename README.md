# Car Parts by Suitcase

A Havana car club has a friend flying in with one spare suitcase. This page helps the club fill it with as many whole repairs as the weight and the money allow, and splits the bill to the cent.

It's written in Stet and runs in the browser, with no server. Stet's pages are experimental, and this one has been tried only in Chromium.

    stet run --watch    # serves it, and prints its address
    stet test --scripts # runs the tests, some of them in Chromium
    stet prove          # proves the claims
    stet release        # writes the site to site/dist

## Using it

The first visit shows a made-up club. Try it, and then choose **Start your own order**.

- **Repairs.** Add each member's car and its repairs, with their parts and urgency. Pick a part that's already listed to share its packs. Pack a repair at a time, or take the suggestion, which aims for the most repairs or for the most urgent ones. If it finds that starting from empty would do better, the page offers that too.
- **Parts.** Put packs in or take them out one at a time, and correct prices and weights.
- **Buy and pay.** Print the traveler's buying list, and a slip for each member.
- **Share.** Send the order as a link or a file. Members list their repairs in their own copies and send those back. Open each one, choose **Merge**, and tick what to take from it.

The order is saved in the browser, where it outlasts a power cut. The last hundred changes can be undone until the page is reloaded or another tab changes it. If two tabs edit the same thing, each saves only the fields that were changed in it, and where both changed one field, the later save stands. After one visit, the page opens without a connection.

## The rules

**A repair is complete only when all its pieces are packed and promised to it.**
- A repair is promised all that it needs, or nothing. Spare pieces go to the most urgent repair that they can finish, and in a tie to the one listed first.
- A promise stands when a more urgent repair turns up, unless someone presses **Reassign pieces**. When a pack comes out, the more urgent repairs keep theirs.
- Saving a part or a repair, adding or taking out a pack, and reassigning pieces each tell which repairs became complete, and which stopped being so.
- No more packs go in than the listed repairs could use. To bring extras, list them as a repair.

**A repair takes its leftovers with it.**
- When a complete repair is removed, alone or with its car, or is edited to take less and stays complete, its freed pieces first go to any waiting repairs that they finish. Then the packs that the change has left finishing nothing come out. One Undo reverses it all.
- Packs that already finished nothing stay, since someone chose them. So do the packs of a repair that an edit makes incomplete, and those that a change of pack size leaves over, even if the same edit removes another repair that took that part. Any pack still comes out once no listed repair could use it.
- Whenever any pack finishes nothing, **Buy and pay** and the printout name its part above the buying list.

**Suggestions stay within both limits.**
- The empty case counts toward the weight, and the baggage fee and the sales tax toward the budget.
- The price beside **Pack** is what the total will rise by, tax included. In an empty suitcase that includes the baggage fee, and it says so.
- Packing by hand may go over a limit. The page and the printout then say so.
- The search has a limit on its steps, which a list of about thirty waiting repairs can reach. The page then says that a better mix may exist, both for additions and for repacking from empty.

**One rate of sales tax covers every part, whatever its shop.**
- It's set in **Trip and limits**, from 0 to 25%, with up to three decimals after a point or a comma. It's 0 in the example, in a new order's form, and in orders from before there was a rate.
- The tax is that percentage of the price of all the packs in the suitcase, to the nearest cent, with half a cent going up. The baggage fee isn't taxed. The total spent includes the tax, and parts' own prices and lines don't.
- Wherever a part's price is typed, the form says to leave the tax out, though delivery may go in. The trip's form says that the rate is added to every price, so any that already includes tax needs correcting. The page changes no price by itself.
- The buying list has a line for the tax, and so does each slip that has parts. At a rate of 0 there's no such line.
- Changing the rate never changes what's packed, or which repairs are complete, even if it takes the order over its budget.

**The portions add up exactly to the total spent.**
- A part's packs are divided by the pieces that each member takes, so spares are paid for in proportion. Packs that finish nothing yet are divided among those who are waiting for that part.
- The fee is divided by weight, and an empty suitcase has none. Odd cents go to the shares that lost the most in rounding.
- A slip has the tax on that member's parts, to the nearest cent, whenever those amounts add up to the order's tax. When they don't, the fewest slips are rounded the other way, beginning with those nearest to half a cent. In a tie, the member who's listed first pays the odd cent.
- Members and parts are known by their names, whatever the capitals, accents or extra spaces. In a member's name, though, ñ is a letter of its own, however it's typed, so Peña isn't Pena. If a saved or shared order spells a member two ways, it's read with the first spelling. If it has two parts of one name, the later is numbered, as in "Plugs (2)".
- Two people of one name need different names here, such as "Raúl Díaz" and "Raúl Peña", or they share a slip. While the name in the car form matches a member who has other cars, the form says whose slip the car will go on, and names those cars.
- Money is in dollars.

**A merge takes only what's ticked.**
- It shows a line for each car or repair that the copy adds, changes or lacks, grouped by member, and one for each of your parts that differs. A car that changed hands goes under the copy's owner, with its repairs.
- **The page can't know which copy is newer,** so nothing is ticked at first. A repair that the copy lacks may be one that its member removed, or one that you've added since.
- A ticked line makes that thing agree with the copy. A removed car takes its repairs with it. A ticked repair brings its car and its parts if you lack them. No other part comes in, none is removed, and yours keep their figures unless their own lines are ticked. Quantities are in pieces.
- New things are listed after yours, in the copy's order. A part's name that would clash is numbered, as in "Plugs (2)". The trip, the limits, the tax rate, the suitcase and the kept order stay yours.
- The whole merge is one edit, under the rules above, and one Undo reverses it. A complete repair stays complete, unless a ticked line removes it, makes it need more, or shrinks one of its parts' packs.
- Before you confirm, the page shows which repairs become complete or stop being so, the new weight and total, any limit that's exceeded, and each portion that changes. Confirming gives exactly that.
- If another tab changes the order meanwhile, the page says so, and shows the new result before anything is merged. A line is unticked if it would undo what that tab did to a car, a repair or a part.

**Merging a copy again never adds anything twice.**
- A car, repair or part that both copies got from one order, or from an earlier merge, is the same even if it was renamed. The example counts as one order, in every browser.
- Of the rest, parts match by name, cars by member and model, and repairs by car and title. Models and titles match as parts' names do, and twins pair off in listed order. A confirmed merge remembers what it matched, ticked or not, and that goes with the order into its links and files.
- There's one exception. When two parts match only by name, and the merge shows a line for them, the match is remembered only if that line is ticked, or a ticked repair takes that part in the copy. Matches that are already remembered stand, in your order or in the copy.
- **The page can't know that two parts of one name differ,** such as a Ford's "Radiator" and a Cadillac's. Rename one before you take the repair, or it will take your part, and the two stay one whatever they're called later. So do two that agree in every figure, once any merge has matched them.
- A member who matches one of yours keeps your spelling, which isn't shown as a difference. Another spelling of a model, a title or a part's name is shown.

**Opening a link never costs an Undo.**
- However many links are opened in a tab, and whatever the answers, Undo and Redo go on working. A reload doesn't offer a link that has been answered.
- That takes a link to the tab's own address, so the page drops any query from its address. The browser treats a link that differs before its # as a reload, such as one to which an app has added a query, or one with index.html where the tab has none. Open such a link in another tab.

**The last order that was replaced is kept.**
- After **Start a new order** or **Replace mine**, the **More** menu offers to bring it back, even after a reload or a power cut. That swaps the two, so neither is lost. Undo reverses a replacement or a swap whole, including which order is kept.
- The example isn't kept if nothing was ever saved. Nor does an order with no cars and no parts take the place of one that's kept, except in a swap.
- Whenever **Replace mine** or **Start a new order** would drop the kept order, the offer or the form says beforehand that it will be lost, with its club's name and its number of repairs. Otherwise it says nothing of the kind, as when the kept order is the very one that's being opened or replaced.
- If another tab has changed which order would be lost, and this one hadn't heard, nothing is replaced. The offer or the form stays open, with the new warning.
- The kept order never goes into a link or a file.

**Saving a repair changes only what was changed in its form.** A line keeps its part until it's retyped or picked again, whatever another tab has renamed, and even if its pieces are changed. It shows that part's latest name, or says that the part has been removed. In the same way, a part's form leaves a name alone if it wasn't changed there.

**A half-filled form isn't lost at a stroke.** Once anything has been entered in a form, or while anything is ticked in a merge, Escape asks before discarding it, as a reload does. Cancel, and Escape on an untouched form, close it at once.

**Lists have no limit.** On a desktop, a click takes about 0.1 s with 120 repairs, 0.5 s with 240 and 2.5 s with 480. With 480, a merge takes about 0.6 s to open, and a tick 0.1 s.

## What's proved, and what's tested

These are proved for every order, including one that's read from a link, a file or the browser's storage. The proofs don't cover what the page draws, or that each button does what it says.

*Complete repairs*
- A complete repair's pieces are all still in the suitcase after every other complete repair has taken its own. No repair is left waiting if the spare pieces would complete it.
- Adding packs, by hand or as suggested, never makes a complete repair incomplete. Packing for a repair completes it, and adds no pack that the complete repairs could do without.
- Taking out a repair, or the packs that finish nothing, costs no other repair its pieces.
- Taking out one pack costs a repair its pieces only if it takes that part, and too few are left for the complete repairs that are at least as urgent.
- **Reassign pieces** completes a repair whose pieces are all packed. Another repair loses out only if one of its parts is too scarce for both the chosen repair and the complete ones that are at least as urgent as itself.

*Edits and removals*

These are about what happens to the suitcase once the list has changed. That a save or a removal changes just the right things on the list is only tested.
- After an edit, such as a corrected price, a complete repair stays complete, unless it was removed, it now needs more, or one of its parts now comes in smaller packs.
- Removing a repair or a car costs no other repair its pieces.
- A removal never raises the number of a part's packs that finish nothing. Nor does an edit, unless it makes a repair incomplete or changes that part's pack size.
- No pack comes out that would have finished a waiting repair.
- A pack that a listed repair could still use comes out only when a complete repair frees that part, by being removed, or by taking less and staying complete. Even then, that part's packs that already finished nothing stay, and so do the pieces of any repair that the edit made incomplete.

*Suggestions*
- A suggestion stays within the weight limit and, with its tax, the budget. That's checked on every call: if the search's answer didn't fit, the page would panic and not offer it.
- A suggested addition completes at least one more repair, and takes no pack out.

*The bill*
- The members' charges for parts, their taxes and their shares of the fee add up to the price of the packs plus the tax and the fee. None is negative.
- The order's tax is the rate on the price of the packs alone, to the nearest cent, with half a cent going up. The slips' taxes add up to it.
- Each slip's tax is less than a cent from the exact tax on that slip's parts. It's the nearest cent whenever rounding every slip that way adds up to the order's tax. It's nothing at a rate of 0, or if the parts cost nothing.
- Each member has exactly one slip. No two members, and no two parts, have names that match.
- Each charge on a slip counts that member's own pieces, and is less than a cent and a gram from their exact share of those packs. That everyone who shares the packs is charged for them, and just once, is only tested.
- Each share of the fee is less than a cent from the exact share for the grams on that slip.
- The warning above the buying list is given just the parts that have a pack which finishes nothing.
- Every pack, and the fee, has someone to pay it, so dividing those never panics.

*Merging*

What's above holds after a merge too, so no piece is promised twice, and the portions add up.

A merge first matches the copy's things with yours, and then applies the ticks. Only the last rule here is about the matching. The rest of that step is only tested, including that it passes on the copy's members, quantities and urgencies unchanged. So "the copy" below means the copy as it was matched.
- A ticked car or repair ends as the copy has it, apart from the spelling of the member, and a ticked part of yours takes the copy's figures. Nothing else changes, except that a removed car takes its repairs, and a ticked repair brings the car and the parts that you lack.
- The trip stays as it was, with its tax rate, and no pack goes in.
- A complete repair stays complete, unless a ticked line removes it, makes it need more, or shrinks one of its parts' packs.
- The ticks that still stand after another tab's change undo nothing that it did to a car, a repair or a part.
- The list of portions that change has just those that differ between the two bills, each with both amounts.
- A car, repair or part that both copies got from one order is always matched, and so is one that a merge has added from this copy. So merging a copy again doesn't add it twice while you still list it.

*The kept order*
- An order that's replaced is kept unchanged, unless it's the example and nothing was ever saved, or it's blank and another is kept. In those cases the kept one stays as it was. Knowing that nothing was ever saved is only tested.
- A replacement that would lose the kept order goes ahead only if it's given that very order as the one that was warned of. Otherwise it changes nothing. No other replacement of a saved order is refused. That the page warns of that order, and of no other, is only tested.
- A swap exchanges the two orders, and changes neither.

*Forms*
- Saving a form in which nothing was changed keeps what another tab has saved meanwhile. If no other tab has changed that thing, all of the form is saved. This is proved from the point where the fields have been read. Which part each line of a repair stands for is settled before that, and is only tested.

The proofs cover the calls in site/src/rules that return. Apart from dividing packs and the fee, they don't rule out a panic, such as a total that's too large for an Int, which would take some seventy million lines of parts at the largest price and quantity.

These are also only tested.
- Where the odd cents go, including those of the tax. Every slip is compared with a plain version of the bill, after generated steps. The page also draws a bill with the forms' largest price, weight, quantity and rate.
- Which rates the form takes, that changing the rate leaves the suitcase alone, and that an order from before there was a rate opens at 0.
- Exactly which repair gets contested pieces, including those that a removal frees. That's compared with a plain version of the suitcase, after generated steps.
- That a suggestion is found whenever one exists, and is the best when it says so. It's compared with every possible choice on generated clubs of seven repairs, with and without tax, and with a worked-out best on clubs of about thirty one-part repairs.
- That the price beside **Pack** is what the bill rises by, on generated clubs.
- That a repacking is offered just when it does better, or the suitcase is over a limit.
- How good a search is when it's cut short, and that the page says so. On twenty clubs of some 125 one-part repairs, it has to complete the most possible, and on generated ones to come within three of that. On three lists of 120 mixed repairs, whose best isn't known, it has to do as well as it does today.
- That names match whatever their capitals, accents and extra spaces, that ñ tells members apart but not parts, and that mending them changes nothing else.
- Matching by name, which lines a merge offers and under whom, whose spelling is kept, a merged part's name, and the order of what's new. They're compared with a plain version, on generated pairs of orders. So is which packs come out when one edit does several things.
- Which matches by name a merge remembers, and so which outlast a renaming. That's tried on generated merges among three members.
- That another tab's change leaves a merge's other ticks standing.
- That when two tabs change different fields of one thing, both changes last. That's tried for every field of every form. So is saving a part or a repair after another tab has renamed the parts.
- That the kept order comes back exactly after a reload, and that a link or a file holds only the current order. The page is compared with a plain version of the rule, after generated steps that include Undo and reloads.
- What the page shows and prints, its forms, Undo, sharing and two tabs at once, and that a merge gives what it showed.
- That Undo and Redo outlast links, for every way that a link can end.
- Opening without a connection, pasting links in a row, merging a long list from an old link, and keeping a change and the replaced order when the browser is killed. Scripts in test/ drive Chromium at the built site.

## The code

site/src/rules has the rules and their claims, with no vars or views. site/src/club.stet holds the order, site/src/views draws it, and site/src/forms edits it. The order and the kept one are saved as one value in the storage area `:unsent`. The earliest releases used `:local`, which is still read until the first change, so to go back to one of those, carry the order over as a file. A release from before orders were kept drops the kept one at its first change, and takes Peña and Pena for one member. One from before merges still reads a merged order, but forgets what was matched by name, which is saved as the wishlist's `aliases`. One from before sales tax reads a taxed order without its tax, and drops the rate at its first change. That's saved as the trip's `tax_rate`, in thousandths of a percent, and left out while it's 0.

The page uses Stet's look, data_table, undo, uploads, icons, dialog, toasts, tabs, menus, tooltips, shortcuts and combobox. It leaves some that might have fitted. A repair's parts aren't a MultiSelect, since each needs a quantity, and a new one needs a price and a weight. A member's slip isn't a data_table, since it's a receipt, with a total and no columns to sort. Escape's question is an AlertDialog of its own and not `dialog.confirm`, whose button clears a half-typed number, and which a repeated Escape doesn't close. So is the offer of a link or a file, which has three answers. A merge's lines aren't a diff_view, which compares text and has nothing to tick, or a data_table, since they have no columns in common and one tick can decide another.

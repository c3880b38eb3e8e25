# Car Parts by Suitcase

A Havana car club has a friend flying in with one spare suitcase. Members list their repairs, and the parts that each one takes. This page helps the club fill the suitcase with as many whole repairs as the weight and the money allow, sharing multipacks among cars. Then it prints a buying list for the traveler, and a slip for each member that splits the bill to the cent.

## Starting it

The page is written in Stet, and runs in the browser with no server. Stet's pages are experimental, and this one has been tried only in Chromium. Run these from the top of the project.

    stet run --watch    # serves the page, and prints the address to open
    stet test --scripts # runs the tests, some of them in Chromium
    stet prove          # proves the claims
    stet release        # writes the site to site/dist

## From a repair to the slips

The first visit shows a made-up club, which you can try freely. This example makes a new order, in which two members share a pack of spark plugs. Press **Save** at the end of each form.

1. Choose **Start your own order**. Enter `Los Clásicos` as the club, `Eva` as who's flying, and `6` as the sales tax. Leave the weight limit at 23 kg, the empty case at 3.5 kg, the budget at $650 and the baggage fee at $65.
2. Press **Add a car**, and enter the member `Ana` and the model `1957 Dodge`.
3. Press **Add a repair** under that car, and call it `Tune-up`. It takes `6` pieces of `Spark plugs`. That part is new, so enter `10` pieces in a pack, a price of `30` and a weight of `500` grams.
4. Add another car, with the member `Raúl` and the model `1955 Buick`.
5. Add the repair `Cure the misfire` to his car. Pick `Spark plugs` from the list, so that he shares Ana's pack, and enter `4` pieces. Press **Add a part**, and enter `Fuel pump`, with a price of `50` and a weight of `1500` grams.
6. The suggestion now says "2 more repairs fit." Press **Pack these**. Both repairs are complete, and the suitcase comes to 5.5 kg and $149.80.
7. Open **Buy and pay**, and press **Print**. Eva's buying list has one fuel pump and one pack of plugs, and the slips have these amounts.

| Slip | Spark plugs | Fuel pump | Sales tax | Baggage fee | To pay |
|-|-|-|-|-|-|
| Ana | $18.00 | | $1.08 | $9.75 | $28.83 |
| Raúl | $12.00 | $50.00 | $3.72 | $55.25 | $120.97 |

You can also pack one repair at a time. On the **Parts** screen, you can put in or take out single packs, and correct prices and weights.

To gather the club's repairs, press **Share**, and send the order as a link or a file. Members list their repairs in their own copies, and send those back. Open each one, choose **Merge**, and tick what to take from it.

## What's proved, and what's only tested

The three main rules are proved for every order, including one that's merged, or read from a link, a file or the browser's storage.

- **A complete repair has all its pieces.** They're all still in the suitcase after every other complete repair has taken its own, so no piece is promised twice.
- **A suggestion stays within the weight limit and, with its tax, the budget.** That's checked on every call: if the search's answer didn't fit, the page would panic and not offer it.
- **The portions add up exactly to the total spent.** The members' charges for parts, their taxes and their shares of the fee add up to the price of the packs plus the tax and the fee. None is negative.

Many finer rules are proved too, about what packing, editing, merging or replacing an order may cost anyone. Each part of [The rules](#the-rules) says which of its own are proved.

Finding the best suggestion is only tested, and so are matching things by name and choosing who gets a contested piece or an odd cent. Tests compare those with slow, plain versions on generated clubs. Nor do the proofs cover what the page draws and prints, or that each button does what it says. For those, tests drive the page's forms, Undo, sharing and two tabs at once, and one follows the example above.

The proofs cover the calls in site/src/rules that return. Every pack, and the fee, is proved to have someone to pay it, so dividing those never panics. Other panics aren't ruled out, such as a total that's too large for an Int, which would take some seventy million lines of parts at the largest price and quantity.

## Known limits

- A link that differs from the tab's address before its # reloads the page, and so loses Undo. That happens if an app has added a query, or if only one of the two has index.html. Open such a link in another tab.
- Weights and money are typed as the browser's language writes them. So an `es-CU` browser refuses "600,50", though the tax field takes a comma.
- If the power goes within seconds of a browser's very first change, and it restarts at a link, the page may say that it opened the link and show your own order. Open the link again.
- If the saved order can't be read, a link replaces it without asking, and it isn't kept.
- **Add a part** erases a mistyped price or weight on another line. Its notice doesn't say what was wrong, and shows in later forms until it's dismissed.
- On a phone, a form's refusal can be out of sight, below the foot of the screen.
- If another tab removes a car or a repair, a half-filled form for it closes without a word.
- Once another tab has changed the order, a toast's Undo does nothing, and doesn't say so.
- **Take out** also removes packs of that repair's parts that someone added by hand, without a word.
- An unused pack is charged to the members who are waiting for its part, even if someone else chose it.
- A merge puts two people of one name on one slip. Unlike the car form, it doesn't point that out, and it hides the copy's spelling.
- If two members each turn the same car of the made-up club into their own, a merge can only change one into the other, and can't keep both.
- A merge with nothing ticked can't be confirmed, so its matches aren't remembered. If you then rename a repair that matched only by name, the next merge offers its old title as a new repair.
- Lists have no limit, but long ones are slow. On a desktop, a click takes about 0.1 s with 120 repairs, 0.5 s with 240 and 2.5 s with 480. With 480, a merge takes about 0.6 s to open, and a tick 0.1 s.

## The rules

A part is sold in *packs*, and a repair takes *pieces*. A packed piece that's promised to no repair is *spare*, and a pack that finishes nothing is *unused*. Money is in dollars.

### Packing

These are proved.
- No repair is left waiting if the spare pieces would complete it.
- The suitcase never has more packs than the listed repairs could use, even after an edit. To bring extras, list them as a repair.
- Adding packs, by hand or as suggested, never makes a complete repair incomplete. Packing for a repair completes it, and adds no pack that the complete repairs could do without.
- Taking out a repair, or the unused packs, costs no other repair its pieces.
- Taking out one pack costs a repair its pieces only if it takes that part, and too few are left for the complete repairs that are at least as urgent.
- **Reassign pieces** completes a repair whose pieces are all packed. Another repair loses out only if one of its parts is too scarce for both the chosen repair and the complete ones that are at least as urgent as itself.

These are only tested.
- A repair is promised all that it needs, or nothing. Spare pieces go to the most urgent repair that they can finish, and in a tie to the one listed first.
- A promise stands when a more urgent repair turns up, unless someone presses **Reassign pieces**.
- Saving a part or a repair, adding or taking out a pack, and reassigning pieces each tell which repairs became complete, and which stopped being so.
- Packing by hand may go over a limit. The page and the printout then say so.
- The price beside **Pack** is what the total will rise by, tax included. In an empty suitcase that includes the baggage fee, and it says so.
- Whenever a pack is unused, **Buy and pay** and the printout name its part above the buying list. It's proved that this warning is given just those parts.

### Edits and removals

A complete repair *frees* a part when it's removed, alone or with its car, or is edited to take less and stays complete.

These are proved of the suitcase, once the list has changed.
- After an edit, such as a corrected price or another repair's removal, a complete repair stays complete, unless it was removed, it now needs more, or one of its parts now comes in smaller packs.
- A removal never raises the number of a part's unused packs. Nor does an edit, unless it makes a repair incomplete or changes that part's pack size.
- No pack comes out that would have finished a waiting repair.
- A pack that a listed repair could still use comes out only if its part is freed. Even then, the packs that were already unused stay, since someone chose them, and so do the pieces of any repair that the edit made incomplete.

These are only tested.
- A save or a removal changes just the right things on the list.
- Freed pieces first go to any waiting repairs that they finish. Then the packs that the change has left unused come out. One Undo reverses it all.
- Packs that a change of pack size makes unused stay, while a listed repair could use them, even if the same edit frees that part.

### Suggestions

It's proved that a suggested addition completes at least one more repair, and takes no pack out.

These are only tested.
- The empty case counts toward the weight, and the baggage fee and the sales tax toward the budget.
- A suggestion aims for the most repairs, or for the most urgent ones. One is found whenever one exists, and it's the best unless the page says otherwise.
- Repacking from empty is offered just when the search finds that it does better, or the suitcase is over a limit.
- The search has a limit on its steps, which a list of about thirty waiting repairs can reach. The page then says that a better mix may exist, both for additions and for repacking.

### The bill

One rate of sales tax covers every part, whatever its shop.

These are proved.
- The order's tax is that rate on the price of all the packs in the suitcase, to the nearest cent, with half a cent going up. The baggage fee isn't taxed. The slips' taxes add up to the order's.
- Each slip's tax is less than a cent from the exact tax on that slip's parts. It's the nearest cent whenever rounding every slip that way adds up to the order's tax. It's nothing at a rate of 0, or if the parts cost nothing.
- A part's packs are divided by the pieces that each member takes, so spares are paid for in proportion. Each charge on a slip counts that member's own pieces, and is less than a cent and a gram from their exact share of those packs.
- The fee is divided by weight. Each share is less than a cent from the exact share for the grams on that slip.

These are only tested.
- Everyone who shares a part's packs is charged for them, and just once. Unused packs are divided among those who are waiting for that part. An empty suitcase has no fee.
- Odd cents go to the shares that lost the most in rounding. When the slips' nearest cents of tax don't add up, the fewest slips are rounded the other way, beginning with those nearest to half a cent. In a tie, the member who's listed first pays the odd cent.
- The rate is set in **Trip and limits**, from 0 to 25%, with up to three decimals after a point or a comma. It's 0 in the made-up club, in a new order's form, and in orders from before there was a rate.
- Changing the rate never changes what's packed, or which repairs are complete, even if it takes the order over its budget.
- Parts' own prices and lines leave the tax out. The buying list has a line for it, and so does each slip that has parts, unless the rate is 0.
- Wherever a part's price is typed, the form says to leave the tax out, though delivery may go in. The trip's form says that the rate is added to every price, so any that already includes tax needs correcting. The page changes no price by itself.

### Names

It's proved that each member has exactly one slip, and that no two members, and no two parts, have names that match.

These are only tested.
- Members and parts are known by their names, whatever the capitals, accents or extra spaces. In a member's name, though, ñ is a letter of its own, however it's typed, so Peña isn't Pena.
- If a saved or shared order spells a member two ways, it's read with the first spelling. If it has two parts of one name, the later is numbered, as in "Plugs (2)". Nothing else in it changes.
- Two people of one name need different names here, such as "Raúl Díaz" and "Raúl Peña", or they share a slip. While the name in the car form matches a member who has other cars, the form says whose slip the car will go on, and names those cars.

### A merge takes only what's ticked

A merge first matches the copy's things with yours, as the next part says, and then applies the ticks. The proofs here are about the copy as it was matched.

These are proved.
- A ticked car or repair ends as the copy has it, apart from the spelling of the member, and a ticked part of yours takes the copy's figures. Nothing else on the list changes, except that a removed car takes its repairs, and a ticked repair brings the car and the parts that you lack. So no other part comes in, and none is removed.
- The trip stays yours, with its limits and its tax rate, and no pack goes in.
- A complete repair stays complete, unless a ticked line removes it, makes it need more, or shrinks one of its parts' packs.
- After another tab's change, no tick stands that would undo what it did to a car, a repair or a part.
- The list of portions that change has just those that differ between the two bills, each with both amounts.

These are only tested.
- There's a line for each car or repair that the copy adds, changes or lacks, grouped by member, and one for each of your parts that differs. A car that changed hands goes under the copy's owner, with its repairs. Quantities are in pieces.
- **The page can't know which copy is newer,** so nothing is ticked at first. A repair that the copy lacks may be one that its member removed, or one that you've added since.
- New things are listed after yours, in the copy's order. A part's name that would clash is numbered. The kept order stays yours.
- The whole merge is one edit, under the rules above, and one Undo reverses it.
- Before you confirm, the page shows which repairs become complete or stop being so, the new weight and total, any limit that's exceeded, and each portion that changes. Confirming gives exactly that.
- If another tab changes the order meanwhile, the page says so, and shows the new result before anything is merged. The ticks that would undo none of its work stand.

### Merging a copy again never adds anything twice

It's proved that a car, repair or part that both copies got from one order is always matched, even if it was renamed, and so is one that a merge has added from this copy, while you still list it.

These are only tested.
- Matching passes on the copy's members, quantities and urgencies unchanged. The made-up club counts as one order, in every browser.
- What an earlier merge has matched is the same, even if it was renamed. Of the rest, parts match by name, cars by member and model, and repairs by car and title. Models and titles match as parts' names do, and twins pair off in listed order.
- A confirmed merge remembers what it matched, ticked or not, and that goes with the order into its links and files. There's one exception. When two parts match only by name, and the merge shows a line for them, the match is remembered only if that line is ticked, or a ticked repair takes that part in the copy. Matches that are already remembered stand, in your order or in the copy.
- **The page can't know that two parts of one name differ,** such as a Ford's "Radiator" and a Cadillac's. Rename one before you take the repair, or it will take your part, and the two stay one whatever they're called later. So do two that agree in every figure, once any merge has matched them.
- A member who matches one of yours keeps your spelling, which isn't shown as a difference. Another spelling of a model, a title or a part's name is shown.

### The last order that was replaced is kept

After **Start a new order** or **Replace mine**, the **More** menu offers to bring back the order that was replaced.

These are proved.
- An order that's replaced is kept unchanged, unless it's the made-up club and nothing was ever saved, or it has no cars and no parts and another is kept. In those cases the kept one stays as it was. Knowing that nothing was ever saved is only tested.
- Bringing it back swaps the two orders, even if one is blank, and changes neither.
- A replacement that would lose the kept order goes ahead only if it's given that very order as the one that was warned of. Otherwise it changes nothing. No other replacement of a saved order is refused.

These are only tested.
- The kept order comes back exactly, even after a reload or a power cut. It never goes into a link or a file.
- Undo reverses a replacement or a swap whole, including which order is kept.
- Whenever a replacement would drop the kept order, the offer or the form says beforehand that it will be lost, with its club's name and its number of repairs. Otherwise it says nothing of the kind, as when the kept order is the very one that's being opened or replaced.
- If another tab has changed which order would be lost, and this one hadn't heard, nothing is replaced. The offer or the form stays open, with the new warning.

### Saving, Undo and forms

It's proved that saving a form in which nothing was changed keeps what another tab has saved meanwhile. If no other tab has changed that thing, all of the form is saved. That proof begins once the fields have been read, and each line of a repair has its part.

These are only tested.
- The order is saved in the browser, where it outlasts a power cut. After one visit, the page opens without a connection.
- The last hundred changes can be undone, until the page is reloaded or another tab changes the order.
- However many links to a tab's own address are opened in it, and whatever the answers, Undo and Redo go on working. To keep links to that address, the page drops any query from it. A reload doesn't offer a link that has been answered.
- If two tabs edit the same thing, each saves only the fields that were changed in it, so a part's form leaves an untouched name alone. Where both changed one field, the later save stands.
- A repair's line keeps its part until it's retyped or picked again, whatever another tab has renamed, and even if its pieces are changed. It shows that part's latest name, or says that the part has been removed.
- Once anything has been entered in a form, or while anything is ticked in a merge, Escape asks before discarding it, as a reload does. Cancel, and Escape on an untouched form, close it at once.

## The code

site/src/rules has the rules and their claims, with no vars or views. site/src/club.stet holds the order, site/src/views draws it, and site/src/forms edits it. Start with these files in site/src/rules.

| File | What it decides |
|-|-|
| wishlist.stet, names.stet | What the club has listed, and when two names are the same |
| order.stet, promises.stet | What's packed, and which repairs get the pieces |
| revising.stet | What an edit of the list leaves in the suitcase |
| suggest.stet, search.stet | What to pack next |
| bill.stet, tax.stet | What each member pays |
| matching.stet | Which things in a copy are the same as yours |
| differences.stet | Which lines a merge offers, and where each one stands |
| merge.stet | What the ticks do, and which matches are remembered |

### The tests

Each file's tests are beside it, and site/src/reading.tests has the helpers that the page tests share. The spec functions and the plain versions check the code, so keep them apart from it, however alike they look.

- The suitcase and every slip are compared with plain versions, after generated steps. So is the kept order, with steps that include Undo and reloads. The page also draws a bill with the forms' largest price, weight, quantity and rate.
- Suggestions are compared with every possible choice on generated clubs of seven repairs, with and without tax, and with a worked-out best on clubs of about thirty one-part repairs.
- A search that's cut short has to complete the most possible on twenty clubs of some 125 one-part repairs, and to come within three of that on generated ones. On three lists of 120 mixed repairs, whose best isn't known, it has to do as well as it does today.
- Merges are compared with plain_merge.tests, on generated pairs of orders. What they remember is tried on generated merges among three members.
- Two tabs' changes are tried for every field of every form, and Undo for every way that a link can end.
- The scripts in test/ drive Chromium at the built site. They open it without a connection, paste links in a row, merge a long list from an old link, and kill the browser.

### What's saved

The order and the kept one are saved as one value, in the storage area `:unsent`. What merges have matched is saved as the wishlist's `aliases`. The rate is saved as the trip's `tax_rate`, in thousandths of a percent, and is left out while it's 0.

Going back to an earlier release has these costs.
- One from before sales tax reads a taxed order without its tax, and drops the rate at its first change.
- One from before merges still reads a merged order, but forgets what was matched by name.
- One from before orders were kept drops the kept one at its first change, and takes Peña and Pena for one member.
- The earliest releases saved in `:local`, which today's page still reads until its first change. To go back to one of those, carry the order over as a file.

### Stet's parts

The page uses Stet's look, data_table, undo, uploads, icons, dialog, toasts, tabs, menus, tooltips, shortcuts and combobox. It leaves some that might have fitted.

- A repair's parts aren't a MultiSelect, since each needs a quantity, and a new one needs a price and a weight.
- A member's slip isn't a data_table, since it's a receipt, with a total and no columns to sort.
- Escape's question is an AlertDialog of its own and not `dialog.confirm`, whose button clears a half-typed number, and which a repeated Escape doesn't close. So is the offer of a link or a file, which has three answers.
- A merge's lines aren't a diff_view, which compares text and has nothing to tick, or a data_table, since they have no columns in common and one tick can decide another.

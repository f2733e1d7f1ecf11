# Notes

## Who may do what
| | Customer | Installer | Smith | Owner |
|-|-|-|-|-|
| See an order, and write in it | their own | all | all | all |
| Open an order | for themselves | for anyone | for anyone | for anyone |
| Correct its title or phone | their own | yes | yes | yes |
| Change its address | their own, until it's measured | yes | yes | yes |
| Enter the measurements, including the rises | | yes | | yes |
| Choose the design, including the way and the center gap | | | yes | yes |
| Go back to an earlier version | | if only the measurements change | if only the design changes | yes |
| Sign as the customer | their own | their own | their own | their own |
| Sign as the smith | | | yes | yes |
| Mark a gate as installed | | yes | | yes |
| Cancel or reopen an order | | | yes | yes |
| Invite, disable or enable a customer, or withdraw their invitation | | yes | yes | yes |
| Do the same to staff, or give out roles | | | | yes |

## Rules that always hold
1. The bars and gaps add up to the measured opening, in whole millimeters. The two side gaps count in that sum, and so does a pair's center gap.
2. The bars are evenly spaced: the gaps between them differ by at most 1 mm, and no gap is wider than the smith allowed.
3. A gate can't be signed, and so can't be approved, unless the rise for its own way of hanging was measured, and it clears that rise. Touching counts as hitting.
4. Any change to the measurements or the design cancels both signatures. That includes the way, the center gap and any rise, even one that the design doesn't use.
5. Nobody signs a revision other than the one that they were shown.
6. Only the order's customer signs as its customer, only a smith or an owner signs as the smith, and nobody signs for both.
7. There's a cutting list only while both signatures stand.
8. Customers see only their own gates, and can't tell what other orders there are.
9. Only an installer or an owner changes the measurements, and only a smith or an owner changes the design. That includes going back, so a smith can't go back to other measurements, nor an installer to another design.
10. An order is never deleted or handed to another customer, and its history is never rewritten.
11. An installed or canceled order's gate and signatures stay as they are until it's reopened.
12. While the numbers stay the same, a signature goes only if its signer takes it back before the other has signed, or the order is canceled.
13. A canceled order has no signatures, and an installed one has both.
14. A cutting list has just the signed gate's pieces and marks. Its sawing plan has each piece once, and each length holds its pieces and their cuts.
15. Each change to an order adds to its history, under the account of whoever made it.
16. A request that arrives late never puts back a signature that was taken back, or repeats any other decision that has been undone, in an order or under People.
17. A customer can't grow a history without end by themselves. No limit on a history stops them from taking a signature back.
18. A revision that is marked as installed is never "Ready to cut" again.
19. A customer can't change the address of a measured order.
20. A canceled order never has a cutting list, whatever was saved.
21. Only an owner changes a staff account.
22. A pair's leaves mirror each other, and with the side and center gaps they add up to the opening.
23. A new revision never gets the installed gate's warning, even with the same numbers, since both signed afresh.
24. Going back gives exactly the gate as it stood just after the chosen entry, or changes nothing.
25. Going back never brings back a signature, and never removes or alters an entry.
26. A new order belongs to the customer who was last picked or added.
27. A design form never refuses to save because of a field that it doesn't show.

## Other rules that a user would notice
- There are six ways of hanging: one leaf on the left post, one on the right, or a pair, each opening inward or outward. Left and right are as seen from the street. A new design starts as left inward, even if that way isn't measured. Its clearance starts 30 mm above that way's rise, or at 30 if there's none, and stays as it is when the way changes.
- Each leaf has its own frame: two outer bars, a top and a bottom rail between them, and the inner bars between the rails, all of one square section and cut square.
- The smith chooses a side gap for the hinges and the latch, which is 10 mm to begin with.
- A pair has a center gap of 1 to 100 mm, which is 10 to begin with, and one leaf has none. What's left after the side gaps and the center gap is halved, and an odd millimeter widens the center gap. The design and the history give the gap that was chosen, and the sum under the drawing gives the real one.
- If two people change the way at once, the second to save is asked which to keep, and their gate stays drawn and checked. One leaf is saved with no center gap, and a pair with the one in its field. A center gap that was typed comes back after trying one leaf, unless it didn't fit or someone else has saved the design since the form was opened.
- The installer enters a rise of 0 to 2,000 mm for each way that he measured, and at least one. A blank means not measured, and never 0. The smith's form shows each measured rise.
- For one leaf, the rise and the clearance are both measured up from the ground at its hinge post. For a pair they're from the left post, the rise covers both swings, and the leaves hang level with each other.
- Three warnings don't stop signing: a gate clears the ground by under 10 mm, it opens outward over the sidewalk, or its clearance is over the largest gap.
- A leaf gets the fewest bars that keep every gap within the limit. Millimeters that are left over go one each to the gaps nearest its own hinges.
- The opening is measured before the gate is designed. Ground that's level or falls away is entered as a rise of 0.
- A design that hits the ground, whose bars don't fit, or whose side gaps or real center gap are over the largest gap, can be saved. It just can't be signed.
- So can a design whose way isn't measured. Its stage is "To measure", whatever else is wrong with it, and the screen names the missing rise in place of the ground's verdict and drawing. The order still counts as measured for the address and for the limit of ten requests.
- The way is named in words on the order, beside the signatures, in the question before signing and on the cutting list, also in print.
- A cutting list has the quantities and one sawing plan for the whole gate. Its marks are given once, from a rail's hinge end, and say when they're for both leaves.
- The history gives the old and new of each rise, the way and the center gap.
- A gate from before there were ways is one leaf on the left post, opening inward, and its rise is for that way alone. Its history's entries name that way too.
- A save of the measurements, the design or the details is refused if that part has changed since its form was opened, even if it was changed back. The title, the address and the phone are one part. An open form keeps its typing, says that there was a change, and saves at the next press. A change to another part, a message or a signature doesn't stop it. Someone's own name, under Account, is saved in the same way.
- Saving the same numbers again isn't a change. Changing them and then changing them back is two, and the signatures don't return.
- In an open order's history, staff have "Go back to this" on each entry that changed the measurements or the design, from the first design on, unless its gate is the same as the present one. If it would change a part that isn't theirs, the entry says who can go back to it instead.
- Going back first asks, with the present and the restored value of all that would change. It's refused if there has been a new revision since that was shown, and the person is told to look again.
- Going back is one new revision, which cancels the signatures with the usual mail. Its entry gives the old and new of each value that changed, and can be gone back to as well. The title, the address, the phone and the messages stay.
- A version that couldn't be signed can be restored, and still can't be signed.
- A request to go back to an entry with the present gate changes nothing. One for an entry from before the first design, or for one that didn't change the gate, is refused.
- Correcting the title, the address or the phone keeps the signatures. The history gives the old and new value of each that changed, except in entries from before it kept them.
- If a customer's correction would change a measured order's address, none of it is saved, and they're told to write to the shop. Their form says so beforehand.
- Reopening an installed order keeps its signatures and its cutting list, and allows what "Ready to cut" does. Its stage is "Reopened after installation", and it's listed only under "Active". One that was reopened before there was such a stage is still "Ready to cut".
- The cutting list of a revision that was ever marked as installed warns of that, on screen and in print.
- If another release saved a canceled order with its signatures, they still show, but count for nothing. Reopening it removes them, in a new revision.
- A signature stands after its signer is disabled or demoted.
- Once a signature is taken back or an order is reopened, anyone who was about to decide on it is told that it has changed, and has to press again.
- The order book flags a customer's message until someone in the shop writes in that order or works on it.
- A customer can have ten requests waiting to be measured, and an order takes no more messages or corrections once its history has 1,000 entries.
- A customer who has made an order's last 50 entries can't write in it or correct it until the shop writes there or works on it. After 100 they can't sign it either.
- A late request to open an order or to write in one is accepted, so it can leave a duplicate if the person has done that again meanwhile.
- An order's number is random, so that it says nothing about other orders.
- On New order, picking or adding a customer leaves the rest of the form as typed.
- Anyone may join.
- Inviting, withdrawing, giving a role, disabling and enabling are each refused if another of those has been accepted for that email address since the page last heard. The person is told, and can press again. Giving someone the role that they have counts too, and a decision about someone else doesn't. Of two that are on their way at once from different tabs, the first to arrive stands.
- A withdrawn invitation's address stays in the server's data for that check, and isn't shown anywhere.
- An invitation can't be withdrawn from someone who has an order. Their account is disabled instead.
- Inviting someone again with a different role is refused, even for an owner, who is told to change it in the list of People. Their role, name and link stay, and no mail goes.
- A gate is from 300 to 6,000 mm each way. The sawing plan uses lengths of 6,000 mm and a blade of 3 mm, and may not be the thriftiest.
- A customer is emailed when the smith signs before they do, and when their own signature is canceled.

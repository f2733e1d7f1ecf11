# Notes

## Rules that always hold
1. The bars and gaps add up to the measured opening, in whole millimeters, counting the two side gaps and a pair's center gap. A pair's leaves mirror each other.
2. The bars are evenly spaced: the gaps between them differ by at most 1 mm, and no gap is wider than the smith allowed.
3. A gate can't be signed unless the rise for its own way of hanging was measured, and it clears that rise. Touching counts as hitting.
4. Any change to the measurements or the design cancels both signatures, even a change to a rise that the design doesn't use. Undoing the change, or going back, never brings them back.
5. While the numbers stay the same, a signature goes only if its signer takes it back before the other has signed, or the order is canceled.
6. Nobody signs a revision other than the one that they were shown.
7. Only the order's customer signs as its customer, only a smith or an owner signs as the smith, and nobody signs for both.
8. There's a cutting list only while both signatures stand, and never for a canceled order, whatever was saved.
9. A cutting list has just the signed gate's pieces and marks. Its sawing plan has each piece once, and each length holds its pieces and their cuts.
10. A canceled order has no signatures, and an installed one has both. Neither's gate or signatures change until it's reopened.
11. A revision that is marked as installed is never "Ready to cut" again, and its cutting list warns of that, on screen and in print. No other revision gets the warning, even with the same numbers.
12. Only an installer or an owner changes the measurements, and only a smith or an owner changes the design. That includes going back.
13. Going back gives exactly the gate as it stood just after the chosen entry, or changes nothing.
14. An order is never deleted or handed to another customer. Each change to it adds to its history, under the account of whoever made it, and no entry is ever removed or altered.
15. A customer can't grow a history without end by themselves. No limit on a history stops them from taking a signature back.
16. A request that arrives late never puts back a signature that was taken back, or repeats anything else that has been undone, in an order or under People.
17. Customers see only their own gates, and can't tell what other orders there are.
18. A customer can't change the address of a measured order.
19. A new order belongs to the customer who was last picked or added.
20. Only an owner changes a staff account.
21. A design form never refuses to save because of a field that it doesn't show.

## Other rules that a user would notice

### Who may do what
| | Customer | Installer | Smith | Owner |
|-|-|-|-|-|
| See an order, and write in it | their own | all | all | all |
| Open an order | for themselves | for anyone | for anyone | for anyone |
| Correct its title or phone | their own | yes | yes | yes |
| Change its address | their own, until it's measured | yes | yes | yes |
| Enter the measurements, including the rises | | yes | | yes |
| Choose the design, including the way and the center gap | | | yes | yes |
| Go back to an earlier version | | if only the measurements change | if only the design changes | yes |
| Sign as the customer | their own | their own | their own | their own |
| Sign as the smith | | | yes | yes |
| Mark a gate as installed | | yes | | yes |
| Cancel or reopen an order | | | yes | yes |
| Invite, disable or enable a customer, or withdraw their invitation | | yes | yes | yes |
| Do the same to staff, or give out roles | | | | yes |

### Measuring and designing
- A gate is from 300 to 6,000 mm each way. Its opening is measured before it's designed.
- Left and right are as seen from the street. The way of hanging is named in words on the order, beside the signatures, in the question before signing and on the cutting list, also in print.
- The installer enters a rise of 0 to 2,000 mm for each way that he measured, and at least one. Ground that's level or falls away is 0, and a blank means not measured. The smith's form shows each measured rise.
- For one leaf, the rise and the clearance are both measured up from the ground at its hinge post. For a pair they're from the left post, the rise covers both swings, and the leaves hang level with each other.
- A new design starts as left inward, even if that way isn't measured, with a side gap of 10 mm for the hinges and the latch.
- A new design's clearance starts 30 mm above the rise for left inward, or at 30 if there's none. If that would be over 2,000, it starts at the rise itself, and the form says that the gate would hit the ground. Choosing another way doesn't change it.
- Each leaf has its own frame: two outer bars, a top and a bottom rail between them, and the inner bars between the rails, all of one square section and cut square. Millimeters that are left over go one each to the gaps nearest its own hinges.
- A pair has a center gap of 1 to 100 mm, which is 10 to begin with. What's left after the side gaps and the center gap is halved, and an odd millimeter widens the center gap. The design and the history give the gap that was chosen, and the sum under the drawing gives the real one.
- A center gap that was typed comes back after trying one leaf. If it didn't fit, or someone else has saved the design since the form was opened, the saved gap comes back instead, or 10 if there's none.
- Three warnings don't stop signing: a gate clears the ground by under 10 mm, it opens outward over the sidewalk, or its clearance is over the largest gap.
- A design that hits the ground, whose bars don't fit, or whose side gaps or real center gap are over the largest gap, can be saved or gone back to. It just can't be signed.
- So can a design whose way isn't measured. The screen names the missing rise in place of the ground's verdict and drawing. That order counts as measured for the address and for the limit of ten requests.

### Saving a form
- The measurements, the design and the details are each one part, and the details are the title, the address and the phone. If its part changes while a form is open, the form keeps its typing, says that there was a change, and saves at the next press. A change to another part, a message or a signature doesn't stop it. Someone's own name, under Account, is saved in the same way.
- If two people change the way at once, the second to save is asked which to keep, and their gate stays drawn and checked.
- Saving the same numbers again isn't a change, and correcting the details keeps the signatures.
- If a customer's correction would change a measured order's address, none of it is saved, and they're told to write to the shop. Their form says so beforehand.

### Signing, cutting and closing
- A customer is emailed when the smith signs before they do, and when their own signature is canceled.
- A signature stands after its signer is disabled or demoted.
- Once a signature is taken back or an order is reopened, anyone who was about to act on it is told that it has changed, and has to press again.
- A cutting list has the quantities and one sawing plan for the whole gate. Its marks are given once, from a rail's hinge end, and say when they're for both leaves.
- Reopening an installed order keeps its signatures and its cutting list, and allows what "Ready to cut" does. It's then listed only under "Active".
- If another release saved a canceled order with its signatures, they show, but count for nothing. Reopening it removes them, in a new revision.

### The history, and going back
- The history gives the old and the new value of all that changed, except in the oldest corrections of the details, which don't have them.
- A gate from before there were ways is one leaf on the left post, opening inward, and its rise is for that way alone. Its history's entries name that way too.
- In an open order's history, staff have "Go back to this" on each entry that changed the measurements or the design, from the first design on, unless its gate is the same as the present one. If it would change a part that isn't theirs, the entry says who can go back to it instead.
- Going back first asks, with the present and the restored value of all that would change. If there has been a new revision since, the person is told to look again. Its own entry can be gone back to as well.
- The order book flags a customer's message until someone in the shop writes in that order or works on it.
- An order takes no more messages or corrections once its history has 1,000 entries.
- A customer who has made an order's last 50 entries can't write in it or correct it until the shop writes there or works on it. After 100 they can't sign it either.

### Orders and people
- A customer can have ten requests waiting to be measured.
- An order's number is random, so that it says nothing about other orders.
- On New order, picking or adding a customer leaves the rest of the form as typed.
- Inviting, withdrawing, giving a role, disabling and enabling are each refused if another of those has been accepted for that email address since the page last heard. The person is told, and can press again. Giving someone the role that they have counts too, and a decision about someone else doesn't. Of two that are on their way at once from different tabs, the first to arrive stands.
- A withdrawn invitation's address stays in the server's data for that check, and isn't shown anywhere.
- An invitation can't be withdrawn from someone who has an order. Their account is disabled instead.
- Inviting someone again with a different role is refused, even for an owner, who is told to change it in the list of People. Their role, name and link stay, and no mail goes.

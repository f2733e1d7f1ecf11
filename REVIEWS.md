# Reviews

## 2027-01-08, at accd502

### Bugs, worst first
The first two break rule 16 in NOTES.md, that a late request never "repeats any other decision that has been undone". Each takes a request that's held up on the network, and a change that's made and undone before it arrives, so they'll be rare. All three were seen in scenes, through the page.

**1. A late save undoes "Go back to this", and can get a gate that hits the ground approved.**
- Input: an opening of 3,000 has a rise of 70 for left inward, and its design a clearance of 60. The installer types a rise of 7 by mistake and presses Save, but the request is held up (`tab.set_network(:late_request(50s))`), and he closes the tab. On a laptop he saves the 7 again, sees the mistake, and goes back to the entry with 70. It's "To redesign", at revision 5. Then the first request arrives.
- Right: it's refused, as a late signature is. The rise stays 70, and the gate can't be signed.
- Seen: it's accepted. The rise is 7 again, under his name, and it's "To sign" at revision 6. Both can sign, and get a cutting list for a gate that hangs 10 mm below the ground's rise. A request that was 30 minutes late was accepted too.
- The same happens to a width (3,000 to 3,300, also on the built server) and to a design (a height of 1,800 to 2,000). If both had signed the restored gate, their signatures are canceled.
- It also happens to an address. A smith's change from "Hidalgo 12" to "Juarez 9" is held up, and he makes it again and then changes it back. The order ends up at "Juarez 9", and is still "Ready to cut".

**2. A late request makes a demoted person an owner again, or lets a disabled one back in.**
- Input: under People, an owner makes the customer Carla an Owner. The request is held up for 50 seconds, and he closes the tab. On a laptop he makes her an Owner, and then a Customer again. Then the first request arrives.
- Right: she stays a customer, since that was his last decision, and sees only her own gates.
- Seen: she's an owner.
- Likewise, with a disabled installer: Enable is held up, and the owner enables him and then disables him. Once it arrives, the installer can sign in and read the order book.

**3. A small one: "Add a new customer" can leave someone else chosen.**
- Input: on New order, add Diego as a new customer. Pick Carla in the Customer field, and then add Diego again, with the same address. Fill in the rest, and press "Open order".
- Right: Diego is chosen, as he was the first time, and the order is his.
- Seen: the dialog closes with no error, but the field still shows Carla. The order is hers, and can't be handed to him.

### For the owner to decide
README.md or NOTES.md names each of these, and each behaves as it says.
- **A smith often can't go back.** If he raises the height, and the installer then adds a rise for another way, neither of them can go back to the first design. It takes an owner. This is the open question in NOTES.md.
- **Going back restores old measurements too.** The installer corrects a rise from 40 to 70, and the smith raises the clearance from 60 to 90. An owner goes back to the first design, and both can sign a clearance of 60 over ground that was last measured at 70. The question lists the rise, but doesn't warn of it.
- **A gate that's already hanging can be "Ready to cut" with no warning.** Reopen an installed order, change its height, go back, and have both sign. The list is for the very gate that was installed (rule 23).
- **Staff can change a signed gate's address,** and it stays "Ready to cut", on the measurements from the old one.
- **A disabled smith's signature stands,** so the customer's later signature issues a cutting list.
- **The sawing plan sometimes takes one length too many.** It did for 28 of 506 ordinary gates, and never took two. A pair with 4 pieces of 1,500, 10 of 1,450 and 4 of 811 is given five lengths, and four would do.

### What else was tried, with nothing found
- On the built server: 1,500 random gates, many at the limits, against separate arithmetic for signing and the pieces; 500 goings back; and 200 races of two who go back and two who sign.
- A stranger, a visitor, a repeated request, entries that don't exist, a restart after `kill -9`, a data folder behind a link, and a data file cut short, which it refuses to open.
- In Chromium: an order book of 6,000 orders and a history of 1,000 changes, which each open in under a second; markup and control characters in titles; the extreme gates' drawings; the longest question on a phone; and printing from dark mode.
- In scenes: a gate that changes during the question to sign or to go back, on a bad network too; two people in one form; reloading in a form; odd numbers such as "1.000" and "12,0"; a cutting list that's open offline; two owners who disable each other; and expired or respelled invitations.

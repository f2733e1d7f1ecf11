# Reviews

## 2027-01-08, at accd502

### Bugs, worst first
The first two break rule 16 in NOTES.md, that a late request never "repeats any other decision that has been undone". Each takes a request that's held up on the network, and a change that's made and undone before it arrives, so they'll be rare. All three were seen in scenes, through the page.

**1. A late save undoes "Go back to this", and can get a gate that hits the ground approved.**
- Input: an opening of 3,000 has a rise of 70 for left inward, and its design a clearance of 60. The installer types a rise of 7 by mistake and presses Save, but the request is held up (`tab.set_network(:late_request(50s))`), and he closes the tab. On a laptop he saves the 7 again, sees the mistake, and goes back to the entry with 70. It's "To redesign", at revision 5. Then the first request arrives.
- Right: it's refused, as a late signature is. The rise stays 70, and the gate can't be signed.
- Seen: it's accepted. The rise is 7 again, under his name, and it's "To sign" at revision 6. Both can sign, and get a cutting list for a gate that hangs 10 mm below the ground's rise. A request that was 30 minutes late was accepted too.
- The same happens to a width (3,000 to 3,300, also on the built server) and to a design (a height of 1,800 to 2,000). If both had signed the restored gate, their signatures are canceled.
- It also happens to an address. A smith's change from "Hidalgo 12" to "Juarez 9" is held up, and he makes it again and then changes it back. The order ends up at "Juarez 9", and is still "Ready to cut".

**2. A late request makes a demoted person an owner again, or lets a disabled one back in.**
- Input: under People, an owner makes the customer Carla an Owner. The request is held up for 50 seconds, and he closes the tab. On a laptop he makes her an Owner, and then a Customer again. Then the first request arrives.
- Right: she stays a customer, since that was his last decision, and sees only her own gates.
- Seen: she's an owner.
- Likewise, with a disabled installer: Enable is held up, and the owner enables him and then disables him. Once it arrives, the installer can sign in and read the order book.

**3. A small one: "Add a new customer" can leave someone else chosen.**
- Input: on New order, add Diego as a new customer. Pick Carla in the Customer field, and then add Diego again, with the same address. Fill in the rest, and press "Open order".
- Right: Diego is chosen, as he was the first time, and the order is his.
- Seen: the dialog closes with no error, but the field still shows Carla. The order is hers, and can't be handed to him.

### For the owner to decide
README.md or NOTES.md names each of these, and each behaves as it says.
- **A smith often can't go back.** If he raises the height, and the installer then adds a rise for another way, neither of them can go back to the first design. It takes an owner. This is the open question in NOTES.md.
- **Going back restores old measurements too.** The installer corrects a rise from 40 to 70, and the smith raises the clearance from 60 to 90. An owner goes back to the first design, and both can sign a clearance of 60 over ground that was last measured at 70. The question lists the rise, but doesn't warn of it.
- **A gate that's already hanging can be "Ready to cut" with no warning.** Reopen an installed order, change its height, go back, and have both sign. The list is for the very gate that was installed (rule 23).
- **Staff can change a signed gate's address,** and it stays "Ready to cut", on the measurements from the old one.
- **A disabled smith's signature stands,** so the customer's later signature issues a cutting list.
- **The sawing plan sometimes takes one length too many.** It did for 28 of 506 ordinary gates, and never took two. A pair with 4 pieces of 1,500, 10 of 1,450 and 4 of 811 is given five lengths, and four would do.

### What else was tried, with nothing found
- On the built server: 1,500 random gates, many at the limits, against separate arithmetic for signing and the pieces; 500 goings back; and 200 races of two who go back and two who sign.
- A stranger, a visitor, a repeated request, entries that don't exist, a restart after `kill -9`, a data folder behind a link, and a data file cut short, which it refuses to open.
- In Chromium: an order book of 6,000 orders and a history of 1,000 changes, which each open in under a second; markup and control characters in titles; the extreme gates' drawings; the longest question on a phone; and printing from dark mode.
- In scenes: a gate that changes during the question to sign or to go back, on a bad network too; two people in one form; reloading in a form; odd numbers such as "1.000" and "12,0"; a cutting list that's open offline; two owners who disable each other; and expired or respelled invitations.

## 2027-01-08, a second review, at 8454745
The code hasn't changed since the review above, so its three bugs are still open. This one looked where that didn't.

### Bugs, worst first

**1. A late invitation undoes its withdrawal, and can make a stranger an owner.** It breaks rule 16 as bug 2 above does, and will be as rare. But it's another call, and README.md doesn't list it among the late ones that are accepted.
- Input: under People, an owner invites a mistyped address, wrong@example.com, as an Owner. The request is held up (`tab.set_network(:late_request(50s))`), and he closes the tab. On a laptop he invites that address again, sees the mistake, and presses "Withdraw the invitation". It leaves the list. Then the first request arrives.
- Right: the address stays uninvited and gets no working link, since withdrawing was his last decision.
- Seen, in a scene: it's back in the list as "Owner, Invited", and is mailed a new link. Whoever has that mailbox chose a password, and signed in as an owner.

**2. The design form gets stuck on a field that isn't there, if someone else saves a pair.** Nothing wrong is saved, but the smith can't save a valid design.
- Input: an opening of 3,000 has rises of 40 for left inward, 30 for right inward and 20 for a pair inward, and its design is left inward. The smith opens "Change design" and chooses right inward. Meanwhile an owner saves a pair inward with a center gap of 10. The smith presses Save.
- Right: he's told that the design has changed and asked which way to keep, as he is when two people change the height. His gate is still drawn and checked.
- Seen, in a scene and on the built server: the gate and its ground check vanish as soon as the owner saves. Each Save says only "Center gap: A pair needs a center gap, and one leaf has none." The form has no center gap field, and doesn't say that anyone changed anything. Choosing another single leaf doesn't help. He got out by choosing a pair and then his own way again.
- He's stuck in the same way if he turns a pair into one leaf, the owner changes its center gap to 30, and he answers "Use theirs" about that gap.

**3. A small one: two refusals are in English on the Spanish page.**
- Input: in Spanish, a customer opens /people. Or an owner presses "Retirar la invitación" just as that person chooses their password.
- Right: both are in Spanish, like the other refusals.
- Seen, in scenes: "You don't have permission to do that." and "That account may be in use, so it can't be withdrawn." `stet build` lists neither as lacking its Spanish.

### For the owner to decide
- **"Add a new customer" can rename an earlier one, with no warning.** Add Diego Luna at casa@example.com, and open his order. Before he accepts, add Ana Soto at the same address, and open hers. Both orders are now Ana Soto's. That could happen with a family's mailbox, or with one address that the shop uses for customers who have no email. It's also the only way for staff to correct a name. NOTES.md doesn't mention it.
- **A cutting list that's known to be out of date prints with no warning.** Leave one open on a device that goes offline, and change the height elsewhere. The screen says that it couldn't be brought up to date, but it still offers Print, and the paper leaves that notice out. It says "Ready to cut" over signatures that are already canceled. A tab that was left open through an upgrade keeps its list too. README.md says to compare a printed list's revision before cutting.
- **A customer whose invitation has expired is asked to sign, and can't get in.** Invite her at the counter, and have the smith sign eight days later. She's mailed "Your gate is ready to sign", but her invitation lasted a week, and "Forgot your password?" sends her nothing. The page tells her to ask for another.
- **Narrow screens and paper spoil the cutting list.** In Spanish on a phone 320 wide, 2,940 mm reads "2,94" until the table is scrolled sideways. At 360 only the unit is cut. On half-letter paper the table covers the signatures.

### What else was tried, with nothing found
- Mail, through a relay on the built server: an outage with a `kill -9` in the middle, addresses that are refused or full among good ones, and addresses with accents, capitals or a plus. After the outage all the waiting mail came, once each, apart from a withdrawn invitation. That included "ready to sign" for an order that had since been canceled.
- A real upgrade from 4a7e533, before there were ways, with mail waiting and old tabs open. Those couldn't sign or overwrite a pair that they couldn't show. Going back to that release's entries gave the right gates. The old release then refused the data, and left it whole.
- README.md's settings: ADMIN_EMAIL for a demoted owner, a disabled one, a customer and a new address; DATA_THERE; no mail settings; and plain http under a name in HOSTS.
- The question before signing, when the gate changes while a message is on its way, the session has ended or the tab is hidden, and pressing Back under it. Nobody signed a revision that they hadn't been asked about.
- In scenes: two people who each enter the first measurements or the first design; a smith who's demoted with orders open; searching, sorting and paging the order book; changing language in a form; and about 550 random steps.
- In Chromium: eight browser languages, the staff's screens at 320 wide, letter paper with wide margins, and the customer picker with 3,000 people.

Not tried: `stet deploy docker` and out/backup, whose tool isn't installed here, and a relay that needs TLS or a login.

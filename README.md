# Portones

An ironwork shop's order book, in Mexican Spanish and English. An installer measures an opening, and the smith designs its gate while the app draws it and checks that it clears the ground. A gate is one leaf on either post, or a pair, and opens inward or outward. Once the customer and the smith have signed, it issues a cutting list to print, with a sawing plan and a mark for each bar. Any change to the measurements or the design cancels both signatures. Each order keeps its messages and its history, from which the shop can go back to an earlier version of its gate. NOTES.md has the rules, and who may do what.

    ADMIN_EMAIL=you@example.com ADMIN_PASSWORD=… stet run --watch    # then open http://127.0.0.1:8081

That needs Node 22.15 or later, and prints the mail that it would send. Sign in as that first owner, put your name under Account, and invite the smiths and installers under People. Customers join by themselves, or are invited when their order is taken. Any owner can demote or disable another.

## What's proved
`stet prove` shows the following.

**For every gate:**
- The bars and gaps add up to the measured opening, with the side gaps and a pair's center gap. The gaps between a leaf's bars differ by at most 1 mm, and none is over the design's limit. If the bars can be spaced at all, they are, with as few as possible.
- In the places that the drawing is given, a pair's leaves mirror each other, bar for bar. They reach from the side gaps to the center gap, which is the chosen one or 1 mm more.
- No order has a signature unless the rise for its gate's own way was measured, and the gate clears it.
- An opening from before there were ways keeps its width, and its rise is for left inward alone.

**For the cutting list that the server sends:**
- There's one exactly when both have signed and the order isn't canceled, whatever was saved. It comes with that revision's numbers and signatures. Working it out never panics.
- For each leaf it has two outer bars, two rails and an inner bar for each mark, in lengths that make a gate of the signed height that fills the signed opening. A pair's frames leave the chosen center gap or 1 mm more, within the limit.
- Its rail marks are at the bars that the drawing is given, and leave even gaps within the limit.
- Its sawing plan gives each piece exactly once. Each 6,000 mm length holds its pieces with a 3 mm cut between each two, and its offcut is what's left. The plan may not be the thriftiest.

**For an order's stage, in the order book, on its screen and on its cutting list:**
- An open order that both have signed is "Ready to cut", or "Reopened after installation" if its revision is remembered as installed. No other order has either stage.
- It's "To measure" exactly when it's open, and has no measurements or lacks the rise for its design's way.

**For saving the measurements, the design or the details:**
- A form is given its part with a count of that part's changes. A save is accepted only if it began with what's saved now and with that count, so never after a change, even one that was undone.
- A call that's accepted saves what was sent, except that one leaf is saved with no center gap.

**For going back:**
- Only staff can go back, on an open order, and from its current revision. The chosen entry has to be one that changed the measurements or the design, from the first design on.
- The gate becomes what the history says that it was just after that entry. The server sends that same gate for the page's question.
- If that's the present gate, nothing changes. Otherwise it's one new revision with no signatures, and the title, the address, the phone and every other order stay as they are.

The rules about every change, below, also hold for going back. They say who may change which part, that the saved history has each change to the gate, and that no entry is removed or altered.

**For signing:**
- A call to sign is accepted exactly when all of these hold:
  - It names the current revision of an open order, and nothing has since been taken back or reopened.
  - The gate clears the rise that was measured for its way, and its bars and gaps fit.
  - That line is blank, and is the caller's to sign.
  - The caller isn't a customer who made the history's last 100 entries.
- The signature goes on that revision, and no order's numbers or other signatures change. An order's numbers are sent with their own revision, and a revision never stands for two sets of numbers.

These are about the one call that signs today. A new way to sign would need its own claim about the revision.

**For every change that the server can make,** including by code that's added later:
- Changing the measurements or the design cancels both signatures, and starts a new revision. That includes the way, the center gap and any rise.
- While the numbers stay the same, a signature goes only if its signer takes it back before the other has signed, or a smith or an owner cancels the order, or reopens a canceled one.
- Only an order's customer signs as its customer, and only a smith or an owner who isn't that customer signs as the smith.
- Only an installer or an owner changes the measurements or marks a gate as installed. Only a smith or an owner changes the design, or cancels or reopens an order. Customers change only their own orders.
- A canceled order has no signatures, and is reopened with none. An installed one has both. Neither's gate or signatures change until it's reopened.
- A revision that's marked as installed is remembered as installed once it's reopened, and no other revision is. It's only tested that reopening keeps the same revision, which the warning on its list depends on.
- Only staff change the address of an order that has been measured. Any change to the title, the address or the phone puts the old and the new values in the history.
- Any change to the measurements or the design puts the old and the new numbers in the history, and no entry tells of such a change that wasn't made.
- No order is deleted or handed to someone else. Each change to one adds to its history, under the account of whoever made it, and no history is rewritten.
- Changing the details, the measurements or the design raises that part's count of changes. Nothing else moves it.
- Removing a signature or reopening an order raises its revision or its count of undos, and neither ever goes down. So a call to sign from before that is refused.
- A customer who has made an order's last 100 entries can add another only by taking their signature back.

**For accounts:**
- The calls that set a role or invite someone as staff refuse all but owners. So do those that disable, enable or withdraw a member of staff.
- Inviting an address that's already invited succeeds only with the role that it has.
- A call that invites, withdraws, sets a role, disables or enables says how many such decisions its page had seen. It's accepted only if those include the latest about that address, and then becomes the latest. No change erases that record or replaces it with an earlier one, and no other call can use a staff member's rank to change an account.

**For privacy:**
- The server's calls can read an order or its history only through one function, which refuses other customers. No index holds what's in them.
- A customer can list and open just their own orders, and staff all of them.
- Adding, changing or removing someone else's order makes no difference to what a customer is told, or how they're refused, when they ask for any order, its forms, its history or its cutting list.
- A customer who tries to change someone else's order, or to write in it, is refused just as if it didn't exist.

The last two cover the calls that are listed in src/privacy.stet. They don't rule out a reply that gives away something of the other order's history, such as that it's full, and they say nothing of how long a reply takes.

### Where the proofs stop
- They trust Stet's libraries to store rows, and to say who is calling and in what role.
- They're about calls that end in a reply or a refusal. A call that panics saves nothing.
- They take a request's word for what its page had seen. They don't stop a late request from opening an order or adding a message that was sent again in the meantime.
- The rules about changes don't look at a row that another build saved, or that came from a backup, until it changes. An order that an earlier release reopened after installation isn't remembered as installed. Going back takes an earlier release's entries at their word.

## What's checked as it runs
An order's type has no room for a signature on a gate that lacks the rise for its way, that would hit the ground, or whose bars and gaps don't fit. That's checked whenever an order is made or changed, and the proofs about a signed gate and its cutting list rest on it. In the same way, an opening has at least one rise, and a design has a center gap exactly when it's a pair. That only staff set someone else's name is checked at each change, and so is each of the proved rules about changes.

## What's only tested
- All of the page, including its drawings and figures, which post a single leaf is drawn on, the words for each way, the order book's piles, its warnings, the question before going back, and that it sends the revision and the counts that the person saw.
- That a new order goes to the customer who was last picked or added, and that a design form can be saved whatever someone else changes meanwhile.
- That calls other than signing are accepted when they should be, an order's other stages, which actions the page offers, and which entries it offers to go back to. src/workflow.tests compares these with a plain model.
- That a late call to take back a signature, mark a gate as installed, cancel or reopen is refused, and so is a late save of someone's own name.
- That a save or a decision under People isn't refused because of an unrelated change, and that someone who's refused can try again. src/late_saves.tests and src/late_decisions.tests compare held-up requests with plain models.
- That a history is sent to the page as it was saved, that its other entries describe the right change, and that each entry and signature has the right person's name.
- The limits on messages and on requests, and the flag on a new message.
- That nothing else tells a customer about other orders, such as the order of their list, a request for a new gate, or someone else's history and messages.
- Mail, and the rest of accounts and invitations, including that a refused invitation leaves the name and the link as they were, and that an address is recognized in capitals.
- People acting at once, lost replies, restarts and crashes.
- That an earlier release's data still opens. src/earlier_data/ has three samples of it.

The server opens data in which another release left a canceled order with its signatures, and withholds that order's cutting list. If it's reopened, both have to sign again.

A printed list can't be withdrawn, so compare its revision with the order's before cutting.

## The code
- share/ has the geometry, which the server and the page both use. Start at share/gate.stet. share/hanging.stet has the ways of hanging.
- src/ is the server. order.stet is an order, state.stet and order_rules.stet have the rules, cutting_rules.stet says what makes a cutting list right, and access.stet and workflow.stet say who may do what, and when. late_requests.stet turns away requests that arrive late. The page's tests are in src/screens/.
- site/ is the page, which starts in site/src/app.stet. Its Spanish is in site/catalogs/, and `stet build` lists whatever that lacks.
- `stet test` runs the tests, `stet accept` records a change to the saved types, and `stet release` writes a release to out/.

The page uses Stet's look, data_table, zoomable, tabs, menus, dialog, toasts, combobox and icons. It leaves out tooltips, since installers work on phones, where a hint under its field is easier to find. It leaves out relative_time, since a signature needs its exact date.

## Putting it online
Stet's pages are experimental, and `stet doc KNOWN.pages` lists their known bugs.

**Anyone may join, so strangers could fill a small server.** Each account can store about 2 MB that's never deleted, and one network address can make 600 accounts an hour. A full server saves nothing new. To allow invitations only, set `anyone_may_join` to false in share/joining.stet before you make the release. Staff then invite every customer, and accounts that already exist go on working.

Take a backup before you upgrade from an earlier release. Its data opens as it is, but returning to that release takes the backup.

For a hosting service, run `stet release --verify --target x86_64-linux-gnu` and then `stet deploy docker`, which adds a Dockerfile and out/backup. Ship everything in out/, and give it these settings. `stet doc DEPLOY BACKUPS` has the rest.
- HOST=0.0.0.0 serves other machines, and PORT is 8080 by default. HOSTS lists the names that people call it by, separated by commas, such as notes.example.com or a router's nas.lan or nas.fritz.box. The server refuses any other, apart from an address or a local name such as localhost.
- STET_BEHIND_PROXY=https says that a proxy in front of it handles TLS. With no proxy, as on a local network, set it to `none`. Passwords and cookies then travel unencrypted.
- DATA is the folder that it saves in, which has to be on a disk that lasts. After the first start, set DATA_THERE=1, so that it won't start empty if that disk is missing. Back it up with `out/backup --from FOLDER --to NEW_FOLDER`, and never with cp.
- ADMIN_EMAIL and ADMIN_PASSWORD add an owner. Use an address that's yours, since its mail can reset the password. If no owner can sign in, a new address adds another.
- SMTP is the mail relay's HOST:PORT, and SMTP_LOGIN is user:password@HOST if it needs a login. MAIL_FROM is the sender's address, and SITE_URL is where a mail's links lead.

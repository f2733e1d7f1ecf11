# Portones

Portones is an ironwork shop's order book, in Mexican Spanish and English. It keeps the shop from cutting iron for a gate that would scrape a sloping driveway, or that the customer hasn't agreed to.

An installer measures an opening, and how far the ground rises under the gate's swing. The smith designs the gate, while the app draws it and checks that it clears the ground. A gate is one leaf on either post, or a pair, and it opens inward or outward. Once the customer and the smith have both signed, the app issues a cutting list to print. Any change to the measurements or the design cancels both signatures. Each order keeps its messages and its history, from which the shop can go back to an earlier version of its gate. NOTES.md has the rules, and says who may do what.

## One order, from start to cutting list
You need Stet, and Node 22.15 or later. In this example you are the shop's owner, who can do both the installer's job and the smith's. All lengths are in millimeters.

1. Start the server from this folder. It saves its data in data/, and prints its mail in the terminal instead of sending it.

       ADMIN_EMAIL=owner@example.com ADMIN_PASSWORD=a-long-password stet run

2. When it prints `ready 8080`, open http://127.0.0.1:8080, and sign in with that address and password. If the page is in Spanish, press **English**.
3. Press **New order**, and then **Add a new customer**. Enter Carla and carla@example.com, and press **Invite**.
4. Enter Driveway under **Which gate** and Hidalgo 12 under **Address**, and press **Open order**.
5. Press **Measure the opening**. Enter an opening width of 3000 and a rise for left inward of 40, leave the other rises blank, and press **Save**.
6. Press **Design the gate**. Keep left inward, and enter a gate height of 1800, a ground clearance of 60, a bar width of 20, a largest gap of 100 and a side gap of 10. The page says "It clears the ground by 20 mm." Press **Save**.
7. Press **Sign this gate**, and then **Sign**. You have signed as the smith, and the order's stage is "Customer to sign".
8. Now be Carla. Her invitation in the terminal has a link that starts with `http://127.0.0.1:8080/reset#`. Copy it without its quotes, and open it in a private window. Enter a password of at least 8 characters, press **Set password** and then **Sign in with it**, and sign in as carla@example.com.
9. She is on "My gates". Open **Driveway**, and press **Sign this gate** and then **Sign**. The stage is now "Ready to cut".
10. Press **Cutting list**, in either window. It has these pieces, a plan for sawing them from 10 lengths of 6,000 mm, and a mark on the rails for each inner bar.

| Piece | Quantity | Cut to |
|-|-|-|
| Outer bars | 2 | 1,800 mm |
| Rails | 2 | 2,940 mm |
| Inner bars | 24 | 1,760 mm |

In a real shop, put your name under Account, since you sign with it, and invite the smiths and installers under People. Any owner can demote or disable another. A customer can also join without an invitation, by pressing **Create an account** and entering a mailed code, and can then ask for a gate.

## Known limits
- A printed list can't be withdrawn, so compare its revision with the order's before cutting.
- A cutting list that's open offline says on screen that it couldn't be brought up to date, but it prints without that notice.
- In Spanish on a phone 320 pixels wide, the list's lengths are cut off until it's scrolled. On half-letter paper, its table covers the signatures.
- The sawing plan may take more lengths than it has to.
- Adding a customer at an address that's still invited renames them, on their earlier orders too.
- An invitation lasts a week, and then staff have to invite that person again.
- A request to open an order or to write a message is accepted even if it arrives late. So it leaves a duplicate if the person has done that again meanwhile.
- A few refusals are in English on the Spanish page.

## What's proved
`stet prove` shows that the following are true for every input.

**The gate fits.** Its bars and gaps add up to the measured opening. The gaps between a leaf's bars differ by at most 1 mm, and none is over the smith's limit. If the bars can be spaced at all, they are, with as few as possible. A pair's leaves mirror each other, and leave the chosen center gap or 1 mm more.

**The cutting list is for the gate that was signed.** There is one exactly when both have signed and the order isn't canceled. Its pieces make a gate of the signed height that fills the signed opening, and its marks leave even gaps. Its sawing plan has each piece once, and each 6,000 mm length holds its pieces with a 3 mm cut between each two.

**A signature is for the numbers that were seen.** The call to sign is accepted exactly when the order is open and at the revision that the caller saw, with nothing undone since, the gate fits and clears the rise for its way, and that line is blank and theirs. The one exception is a customer who made the history's last 100 entries. Any change to the measurements or the design cancels both signatures. Otherwise a signature goes only if a lone signer takes it back, or a smith or an owner cancels the order or reopens a canceled one.

**A closed order stays as it is.** A canceled order has no signatures, an installed one has both, and neither's gate changes until it's reopened. An open order that both have signed is "Ready to cut", or "Reopened after installation" if its revision is remembered as installed, and no other order is either. An open order is "To measure" exactly when it has no measurements, or lacks the rise for its design's way.

**Each person does only their own job.** Only the people in NOTES.md's table can measure, design, sign, mark a gate as installed, cancel, reopen or change a measured order's address. Only an owner can give out roles, or invite, disable, enable or withdraw a member of staff. An address that's still invited can be invited again only with the role that it has.

**The history is complete.** No order is deleted or handed to someone else. Each change to one adds an entry under the account of whoever made it, and no entry is rewritten. A change to the gate or the details is recorded with its old and new values. A customer who made the last 100 entries can add another only by taking their signature back.

**Going back restores just the chosen version.** Only staff can go back, on an open order, to an entry that changed the gate from the first design on. They get the gate that the history gives for that entry, which is also the one that's sent for the page's question. If that's the present gate, nothing changes. Otherwise it's one new revision with no signatures, and the details stay as they are.

**A late save or decision is refused.** A save of the measurements, the design or the details is refused if that part has changed since its form was opened, even if it was changed back. One that's accepted saves what was sent, except that one leaf is saved with no center gap. A decision under People is refused unless its page had seen the latest about that address.

**Customers see only their own gates.** They can list and open just their own orders, and staff can list and open all of them. Someone else's order makes no difference to what a customer is told about any order, its forms, its history or its cutting list. If they try to change it, they're refused just as if it didn't exist.

### Where the proofs stop
- They trust Stet's libraries to store rows, and to say who is calling and in what role.
- They're about calls that end in a reply or a refusal. A call that panics saves nothing.
- They take a request's word for what its page had seen.
- The rules in src/state.stet cover every change, even by code that's added later. The other proofs are about today's calls, so a new way to sign would need its own claim about the revision.
- Those rules don't look at a row that another release saved, or that came from a backup, until it changes. An order that was reopened before installations were remembered is "Ready to cut". Going back takes an earlier release's entries at their word.
- The proofs that someone else's order makes no difference cover the calls that are listed in src/privacy.stet. They don't rule out a reply that gives away something of its history, such as that it's full, and they say nothing of how long a reply takes.

## What's checked as it runs
An order can't hold a signature on a gate that lacks the rise for its way, that would hit the ground, or whose bars and gaps don't fit. That's checked whenever an order is made or changed, and the proofs about a signed gate and its cutting list rest on it. In the same way, an opening has at least one rise, and a design has a center gap exactly when it's a pair. The rules in src/state.stet are also checked at each change. One of them, that only staff set someone else's name, isn't proved.

## What's only tested
Nothing about the page is proved. Tests cover its drawings, its words and warnings, which customer gets a new order, and whether it sends what the person really saw.

On the server, these are tested and not proved:
- Calls other than signing are accepted when they should be, and an order's other stages are right. src/workflow.tests compares these with a plain model.
- A late call to take back a signature, mark a gate as installed, cancel, reopen or change one's own name is refused.
- Reopening an installed order keeps its revision, on which the warning on its list depends.
- A history is sent as it was saved, its other entries describe the right change, and entries and signatures have the right names.
- Nothing else, such as the order of their own list, tells a customer about other orders.
- Mail, the other limits on messages and requests, the flag on a new message, and the rest of accounts and invitations work as NOTES.md says.
- The server copes with people acting at once, lost replies, restarts and crashes.
- Earlier releases' data still opens. src/earlier_data/ has three samples of it.

## The code
share/ has what both the server and the page use, which is mostly the geometry. Start at share/gate.stet.

src/ is the server, and these are the files to read first:
- order.stet defines an order, and state.stet and order_rules.stet have the rules that every change has to keep.
- access.stet says who may do what, workflow.stet says when, and limits.stet says how often.
- late_requests.stet has the three guards against a request that arrives late, and says which guards what.
- history.stet saves an order's history, timeline.stet serves it, and going_back.stet restores a gate from it.
- cutting.stet works out a cutting list, and cutting_rules.stet says what makes one right.

site/ is the page, which starts in site/src/app.stet. Its tests are in src/screens/. Its Spanish is in site/catalogs/, and `stet build` lists most of what that lacks.

`stet run --watch` serves the page at http://127.0.0.1:8081 and follows your edits. `stet test` runs the tests, `stet accept` records a change to the saved types, and `stet release` writes a release to out/.

The page uses Stet's look, data_table, zoomable, tabs, menus, dialog, toasts, combobox and icons. It leaves out tooltips, since installers work on phones, where a hint under its field is easier to find. It leaves out relative_time, since a signature needs its exact date.

## Putting it online
Stet's pages are experimental, and `stet doc KNOWN.pages` lists their known bugs.

**Anyone may join, so strangers could fill a small server.** Each account can store about 2 MB that's never deleted, and one network address can make 600 accounts an hour. A full server saves nothing new. To allow invitations only, set `anyone_may_join` to false in share/joining.stet before you make the release. Staff then invite every customer, and accounts that already exist go on working.

Take a backup before you upgrade from an earlier release. Its data opens as it is, but returning to that release takes the backup.

For a hosting service, run `stet release --verify --target x86_64-linux-gnu` and then `stet deploy docker`, which adds a Dockerfile and out/backup. Ship everything in out/, and give it these settings. `stet doc DEPLOY BACKUPS` has the rest.
- HOST=0.0.0.0 serves other machines, and PORT is 8080 by default. HOSTS lists the names that people call it by, separated by commas, such as notes.example.com or a router's nas.lan or nas.fritz.box. The server refuses any other, apart from an address or a local name such as localhost.
- STET_BEHIND_PROXY=https says that a proxy in front of it handles TLS. With no proxy, as on a local network, set it to `none`. Passwords and cookies then travel unencrypted.
- DATA is the folder that it saves in, which has to be on a disk that lasts. After the first start, set DATA_THERE=1, so that it won't start empty if that disk is missing. Back it up with `out/backup --from FOLDER --to NEW_FOLDER`, and never with cp.
- ADMIN_EMAIL and ADMIN_PASSWORD add an owner. Use an address that's yours, since its mail can reset the password. If no owner can sign in, a new address adds another.
- SMTP is the mail relay's HOST:PORT, and SMTP_LOGIN is user:password@HOST if it needs a login. MAIL_FROM is the sender's address, and SITE_URL is where a mail's links lead.

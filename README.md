# Portones

An ironwork shop's order book, in Mexican Spanish and English. An installer measures an opening, and the smith designs its gate while the app draws it and checks that it clears the ground. Once the customer and the smith have signed, it issues a cutting list to print, with a sawing plan and a mark for each bar. Any change to the numbers cancels both signatures. Each order keeps its messages and its history. NOTES.md has the rules, and who may do what.

    ADMIN_EMAIL=you@example.com ADMIN_PASSWORD=… stet run --watch    # then open http://127.0.0.1:8081

That needs Node 22.15 or later, and prints the mail that it would send. Sign in as that first owner, put your name under Account, and invite the smiths and installers under People. Customers join by themselves, or are invited when their order is taken. Any owner can demote or disable another.

## What's proved
`stet prove` shows that, for every gate:
- The bars and gaps add up to the measured opening. The gaps between bars differ by at most 1 mm, and none is over the limit. If the bars can be spaced at all, they are, with as few as possible.
- The lengths worked out for the pieces make a gate of the chosen height that fills the opening.
- The check before signing passes just when the gate clears the ground, its bars and gaps fit, and that line is unsigned.
- The function that issues the cutting list gives one exactly when both have signed.

And that, for every change that the server can make:
- Changing the measurements or the design cancels both signatures, and starts a new revision.
- Only an order's customer signs as its customer, and only a smith or an owner who isn't that customer signs as the smith.
- Only an installer or an owner changes the measurements, only a smith or an owner changes the design, and customers change only their own orders.
- No order is deleted or handed to someone else, no history is rewritten, and a closed order's gate and signatures don't change.

It also proves that queries and mutations can only look inside an order or its history through a function that refuses other customers, and that the function which fetches an order to sign refuses any revision but the one that it's given.

An order's type has no room for a signature on a gate that would hit the ground. That's checked whenever an order is made or changed, and so is the rule that each change adds to the history.

## What's only tested
- All of the page, including its drawings and figures, and that it sends the revision that the person saw.
- The quantities and the rail marks on the cutting list, and its sawing plan.
- That no reply lets a customer tell that someone else's order exists or has changed.
- Who may cancel, reopen or install an order, or take a signature back. Accounts and mail.
- People acting at once, lost replies, restarts and crashes.

A printed list can't be withdrawn, so compare its revision with the order's before cutting.

## The code
- share/ has the geometry, which the server and the page both use. Start at share/gate.stet.
- src/ is the server. order.stet is an order, state.stet and order_rules.stet have the rules, and access.stet and workflow.stet say who may do what, and when. The page's tests are in src/screens/.
- site/ is the page, which starts in site/src/app.stet. Its Spanish is in site/catalogs/, and `stet build` lists whatever that lacks.
- `stet test` runs the tests, `stet accept` records a change to the saved types, and `stet release` writes a release to out/.

The page uses Stet's look, data_table, zoomable, tabs, menus, dialog, toasts, combobox and icons. It leaves out tooltips, since installers work on phones, where a hint under its field is easier to find. It leaves out relative_time, since a signature needs its exact date.

## Putting it online
Stet's pages are experimental, and `stet doc KNOWN.pages` lists their known bugs.

For a hosting service, run `stet release --verify --target x86_64-linux-gnu` and then `stet deploy docker`, which adds a Dockerfile and out/backup. Ship everything in out/, and give it these settings. `stet doc DEPLOY BACKUPS` has the rest.
- HOST=0.0.0.0 serves other machines, and PORT is 8080 by default. HOSTS lists the names that people call it by, separated by commas, such as notes.example.com or a router's nas.lan or nas.fritz.box. The server refuses any other, apart from an address or a local name such as localhost.
- STET_BEHIND_PROXY=https says that a proxy in front of it handles TLS. With no proxy, as on a local network, set it to `none`. Passwords and cookies then travel unencrypted.
- DATA is the folder that it saves in, which has to be on a disk that lasts. After the first start, set DATA_THERE=1, so that it won't start empty if that disk is missing. Back it up with `out/backup --from FOLDER --to NEW_FOLDER`, and never with cp.
- ADMIN_EMAIL and ADMIN_PASSWORD add an owner. Use an address that's yours, since its mail can reset the password. If no owner can sign in, a new address adds another.
- SMTP is the mail relay's HOST:PORT, and SMTP_LOGIN is user:password@HOST if it needs a login. MAIL_FROM is the sender's address, and SITE_URL is where a mail's links lead.

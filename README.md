# Seed Vault

A web app for withdrawing rare barley seed. Each line is one packet, shown as a gauge of the seeds that are counted, likely alive and promised. A request needs its lab head and then the curator. If it dips into the line's reserve, the greenhouse also has to commit bench space for growing replacements. NOTES.md has the rules, and the questions that the brief left open.

    stet build
    ADMIN_EMAIL=you@example.com ADMIN_PASSWORD=… SMTP=log tmp/main    # then open http://127.0.0.1:8080

Sign in as that admin, and either add your labs and invite people, or load the sample from the console. The sample's people share a password that you choose. Try marit@vault.example (curator), tomas@ (greenhouse), adaeze@ (lab head) and priya@ (researcher). `SMTP=log` prints each invitation in the server's log instead of mailing it. With no SMTP setting at all, nobody can be invited.

An admin sees no other lab's requests, but gives out the roles, so could make an account that does. Any admin can demote or disable another.

## What's proved and what's tested
These are **proved** of every mutation, and checked again as each change is saved. The background job that acts out the sample is left out of the proofs by `skip_proof`, so its changes are only checked.
- A packet's promised seeds are the sum of its open promises, and a bench's committed trays are the sum of its grow-outs. That neither is more than the packet or the bench holds is checked whenever one is changed.
- Each approval is given in turn, in the approver's own name, by someone with that role, and never by the requester. The greenhouse's comes with enough trays of its own.
- Seed only ships with the lab head's and the curator's approvals, and comes off the count. A shipment that leaves less than the reserve also has the greenhouse's.
- No promise or shipment leaves fewer than 10 living seeds.
- Only the requester changes a quantity, which clears the approvals.
- Each change to a request adds to its history, which is never edited. A closed request never changes.

It's also proved that living seeds are rounded down, and that a promised request with no bench space waits for the greenhouse just when it and the seeds ahead of it would dip into the reserve. Adding up the seeds ahead is only tested.

Requests and their histories are private rows. It's proved that the function which opens one for a person does so only for their own lab, unless they're a curator or a greenhouse manager. The compiler checks that nothing else opens one, but for the rules and a function that adds up quantities.

The proofs share a few small functions with the code, which are only tested: the one that finds the caller's role, the two that say whether a request or a grow-out still holds anything, and the two that pass a packet's count to the rounding.

**Only tested:** that fair calls are accepted, who may withdraw or decline, that the greenhouse step's reason is recorded, what the history says, sowing and harvests, which requests a greenhouse manager sees, that replies give nothing else away to another lab, and the whole page. The tests include races, lost replies and restarts, and src/model.tests compares generated runs with a plain model.

## Finding your way
    stet run --watch    # serves it at http://127.0.0.1:8081, and shows each change that you save
    stet test           # needs Node 22.15 or later
    stet prove
    stet accept         # records the saved types after they change

- share/packet.stet has the arithmetic, and src/standing.stet works out where a request stands.
- src/state.stet has the tables and lists the rules, which are in request_rules.stet and stock_rules.stet. src/access.stet says who may see and do what.
- site/src/ is the page. It uses Stet's look, data tables, dialogs, toasts and combobox. It leaves out tabs and tooltips, so that a request's steps, reason and figures all show at once. A line's tests and ledger are lists and not data tables, since they're read in one order.

## Putting it online
Stet's pages are experimental, and `stet doc KNOWN.pages` lists their known bugs.

For a hosting service, run `stet release --verify --target x86_64-linux-gnu` and then `stet deploy docker`, which adds a Dockerfile and out/backup. Ship everything in out/, and give it these settings. `stet doc DEPLOY BACKUPS` has the rest.
- HOST=0.0.0.0 serves other machines, and PORT is 8080 by default. HOSTS lists the names that people call it by, separated by commas, such as notes.example.com or a router's nas.lan or nas.fritz.box. The server refuses any other, apart from an address or a local name such as localhost.
- STET_BEHIND_PROXY=https says that a proxy in front of it handles TLS. With no proxy, as on a local network, set it to `none`. Passwords and cookies then travel unencrypted.
- DATA is the folder that it saves in, which has to be on a disk that lasts. After the first start, set DATA_THERE=1, so that it won't start empty if that disk is missing. Back it up with `out/backup --from FOLDER --to NEW_FOLDER`, and never with cp.
- ADMIN_EMAIL and ADMIN_PASSWORD add an admin. Use an address that's yours, since its mail can reset the password. If no admin can sign in, a new address adds another.
- SMTP is the mail relay's HOST:PORT, and SMTP_LOGIN is user:password@HOST if it needs a login. MAIL_FROM is the sender's address, and SITE_URL is where a mail's links lead.

# Seed Vault

Seed Vault is a web app for a collection of rare barley. Researchers ask for seed, and each request passes through approvals that depend on how many living seeds it would leave behind.

- A **line** is one kind of barley, all of whose seed is in a single packet. Its gauge shows the seeds that are counted, likely alive and promised.
- A **germination test** sows a few seeds to see how many sprout. The seeds likely alive are the count times the share that sprouted in the latest test, rounded down. A line falls **due** for another test after some years.
- A **request** is for seeds as they're counted, since nobody can tell which are alive. The head of the researcher's lab approves it, and then a curator **promises** it the seeds.
- A line's **reserve** is the number of living seeds that the curator wants to keep. A request **dips** into it if it would leave fewer, once it and the promises made before it have gone.
- A request that dips gets an extra step, in which a greenhouse manager commits trays on a bench for a **grow-out**. That's a crop of replacements, which is booked, sown, harvested and finally taken into stock.
- A request's **history** says what has happened to it, and a packet's **ledger** says where its seeds came from and went.

NOTES.md has the full rules.

## Follow a request
Build the server and start it. It saves in the folder data/, and the sample only goes into an empty vault.

    stet build
    ADMIN_EMAIL=admin@example.com ADMIN_PASSWORD=try-the-vault SMTP=log tmp/main

Open http://127.0.0.1:8080, and take these steps. Sign out before you sign in as the next person.

1. Sign in as `admin@example.com`, with the password `try-the-vault`. Enter the same password for the sample's people, and press **Load the sample**.
2. Sign in as `priya@vault.example`, a researcher. Under **Lines**, open Orkney Bere 7. It has 360 seeds at 92%, and a reserve of 100. Ask for 260, say what they're for, and press **Send the request**. It becomes DRY-5, and dips because it would leave 92 alive.
3. Sign in as `adaeze@vault.example`, the head of her lab. Open "260 seeds of Orkney Bere 7" on the console, and press **Approve 260 seeds**.
4. Sign in as `marit@vault.example`, the curator. Open it in the same way, and press **Promise 260 seeds**.
5. Sign in as `tomas@vault.example`, the greenhouse manager. Open it, press **Commit 6 trays**, choose the North bench, and press **Commit**.
6. Sign in as Marit again. Open it, press **Ship 260 seeds**, and then **It has shipped**. The packet now counts 100 seeds, and the grow-out is waiting to be sown under **Greenhouse**.

For a real vault, start with an empty data/ and a password of your own. In place of loading the sample, add your labs and invite people under **People**. `SMTP=log` prints each invitation in the server's log instead of mailing it. With no SMTP setting at all, nobody can be invited.

## Known limits
- An invisible character in its name lets one bench be added twice.
- A manager can sow one seed and then give up a shipment's grow-out, or sow a line down to nothing. No screen says who gave up a shipment's unsown grow-out.
- A test from elsewhere can be of one seed, and a due line can have too few unpromised seeds to test.
- Staff who belong to other labs see requests as their role allows. A requester who becomes staff elsewhere keeps control of any of their requests that they can still see.
- The sowing form doesn't warn that a sowing may add the greenhouse step to a request. A request that's made smaller after its trays are sown needs new trays if it still dips.
- A line's gauge keeps a typed quantity after its form has gone. People with the same name look alike in the hand-over form.
- A disabled admin's invitations still work. An admin gives out the roles, so could make an account that sees every request, and any admin can demote or disable another.
- The console takes about a second with 2,000 open promises on one line.

## What's proved and what's tested
A rule that's *proved* holds for every input. One that's *checked* is tried on each change as it's saved, and a change that breaks it is refused. One that's only *tested* has been tried on examples.

The proofs rule out wrong changes and leaks. That a fair call is accepted is only tested. They take each person's role and lab as given, trust Stet's store, and say nothing about a call that crashes or never ends. They also don't repair old data, so an approval that an earlier release allowed still stands.

### Proved of every change
These are checked too, and cover any change that's added later. The job that loads the sample uses `skip_proof`, so its changes are only checked. Some proofs assume that the saved requests are valid, which is checked when a new release starts and proved to stay so.

- **Approvals.** The lab's head approves first, then a curator, then a greenhouse manager, each in their own name. Nobody approves a request on which their approval already stands. Nobody approves or ships their own request, or gives up its unsown grow-out. A request is the own of its requester, and of whoever asked for it or changed its quantity.
- **Changing a request.** Only its requester withdraws it or changes its quantity, and a new quantity clears its approvals. Only its lab's head, a curator or a manager declines it. A hand-over is by its requester or its lab's head, stays in the lab, doesn't go to someone whose approval stands, and moves no seed or trays. A closed request never changes.
- **Promises.** A packet's promised seeds are the sum of its open promises, and a bench's committed trays are the sum of its grow-outs. A new promise goes behind the others on its line.
- **Shipments.** Seed only ships with the head's and the curator's approvals, and with the greenhouse's if it leaves less than the reserve in the packet. None ships during a test. No promise or shipment leaves fewer than 10 living seeds, though a sowing, a test or a recount can.
- **Grow-outs.** An open request's greenhouse approval rests on a grow-out of its own, with enough trays. Each takes its steps in order, by the right role, and only a curator gives up a shipment's unsown one. No more is stocked than was harvested.
- **Taking seed.** A sowing, or a test that the vault runs, takes at most half of the unpromised seeds, rounded up. Such a test ends once, and puts no seed back.
- **Records.** Each change to a request is in its history, and each change to a packet's count, test or reserve is in its ledger, with who made it. The ledger has no shipment, sowing or harvest that didn't happen, and keeps the size of each harvest that's stocked or given up. Nothing in a history or a ledger is ever edited. A request with no bench space that comes to dip has a reason in its history.

### Proved of today's functions
A new query or change could go round these.

- The living seeds, the spare seeds and the trays are worked out exactly, and a promised request with no bench space waits for the greenhouse just when it dips.
- Shipping refuses such a request, and any line that's due. The check of a typed result refuses one that's dated after today. Working out today in the vault's time zone is only tested.
- A hand-over goes to the person who was chosen, only if they've accepted their invitation and aren't disabled, and only if the request hasn't changed hands since the page showed it.
- The console, the list of requests and a request's page show a request only to its own lab, to curators, and to managers if it has ever had the greenhouse step. Anyone else who asks for its page gets the same refusal as for one that doesn't exist. Only its lab and the curators are sent its purpose there. That no other reply gives these away is only tested.

### Only checked
- No more is promised than a packet holds, and no more trays are committed than a bench has. With the proved sums above, that's why two approvals can't take the same seeds or trays.
- An open request's history has the greenhouse step just when it needs it, tells of each test that holds a request with bench space, and gives true causes and figures. It has no deed that didn't happen, and no shipment gives another request the step.
- A curator's change to a packet doesn't take their own request out of the reserve.
- Only a line's latest test is struck out, and the latest of the rest takes over.
- No change of any kind ships from a due line. This check doesn't know the vault's zone, so it begins a day after the due date does in UTC.
- Only an admin changes the labs, who is in them, or someone else's name.

### Only tested
Take whatever isn't listed above as only tested. That includes accounts and roles, the whole page, the wording of histories and ledgers, the reason on a request's page, and which buttons are offered.

The tests include races, lost replies and restarts, and a request that takes the steps above. src/model.tests compares generated runs with a plain model, and src/crowding.tests holds the server to a budget with 8,000 requests on one line. The scripts in test/ start the built server by the command above, and on data that an earlier release saved.

## Finding your way
    stet run --watch    # serves it at http://127.0.0.1:8081, and shows each change that you save
    stet test           # needs Node 22.15 or later
    stet prove
    stet accept         # records the saved types after they change

- share/packet.stet has the arithmetic, and src/standing.stet works out where a request stands. src/access.stet says who may see and do what.
- src/reserve.stet adds and drops the greenhouse step and holds. src/history.stet saves those events, src/history_words.stet words them, and src/step_reason.stet works out the reason on a request's page.
- src/test_results.stet decides which of a line's tests counts, and src/testing.stet runs the vault's own.
- src/state.stet has the tables. src/rulebook.stet lists the rules for every change, and says which are proved. Their conditions are in the files named *_rules.stet.
- src/queue_spec.stet, src/privacy.stet and src/validity.stet say what the proofs mean by a queue, by who may see a request, and by valid rows.
- site/src/ is the page. It uses Stet's look, data tables, dialogs, toasts and combobox. It leaves out tabs and tooltips, so that a request's steps, reason and figures all show at once. A line's tests and ledger are lists and not data tables, since they're read in one order. The hand-over form has a plain select and not the combobox, since a lab has few people, and two may share a name.

## Putting it online
Stet's pages are experimental, and `stet doc KNOWN.pages` lists their known bugs.

For a hosting service, run `stet release --verify --target x86_64-linux-gnu` and then `stet deploy docker`, which adds a Dockerfile and out/backup. Ship everything in out/, and give it these settings. `stet doc DEPLOY BACKUPS` has the rest.
- HOST=0.0.0.0 serves other machines, and PORT is 8080 by default. HOSTS lists the names that people call it by, separated by commas, such as notes.example.com or a router's nas.lan or nas.fritz.box. The server refuses any other, apart from an address or a local name such as localhost.
- STET_BEHIND_PROXY=https says that a proxy in front of it handles TLS. With no proxy, as on a local network, set it to `none`. Passwords and cookies then travel unencrypted.
- DATA is the folder that it saves in, which has to be on a disk that lasts. After the first start, set DATA_THERE=1, so that it won't start empty if that disk is missing. Back it up with `out/backup --from FOLDER --to NEW_FOLDER`, and never with cp.
- TZ is the vault's time zone, such as Europe/Oslo, by which tests are dated and lines fall due. Without it, that's the machine's, which is UTC in most containers. The server won't start with a zone that has no file in /usr/share/zoneinfo, but a POSIX rule such as JST-9 needs none.
- ADMIN_EMAIL and ADMIN_PASSWORD add an admin. Use an address that's yours, since its mail can reset the password. If no admin can sign in, a new address adds another.
- SMTP is the mail relay's HOST:PORT, and SMTP_LOGIN is user:password@HOST if it needs a login. MAIL_FROM is the sender's address, and SITE_URL is where a mail's links lead. Don't use `SMTP=log` there, since whoever reads the log could then take over any account.

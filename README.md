# Seed Vault

A web app for withdrawing rare barley seed. Each line is one packet, shown as a gauge of the seeds that are counted, likely alive and promised. A request needs its lab head and then the curator. If it dips into the line's reserve, the greenhouse also has to commit bench space for growing replacements. An open request can be handed over to a colleague in its lab. Curators run germination tests on a packet's own seeds, and nothing ships from a line that's due for one or has one under way. A test that was entered wrongly can be struck out. NOTES.md has the rules, and any questions that are still open.

    stet build
    ADMIN_EMAIL=you@example.com ADMIN_PASSWORD=… SMTP=log tmp/main    # then open http://127.0.0.1:8080

Sign in as that admin, and either add your labs and invite people, or load the sample from the console. The sample's people share a password that you choose. Try marit@vault.example (curator), tomas@ (greenhouse), adaeze@ (lab head) and priya@ (researcher). `SMTP=log` prints each invitation in the server's log instead of mailing it. With no SMTP setting at all, nobody can be invited.

The vault's time zone is the server's, which the usual TZ setting chooses, as in `TZ=Europe/Oslo`. No germination test can be dated after today in that zone, and a line falls due at midnight there.

One sowing takes at most half of a packet's unpromised seeds, rounded up. That limit is for each sowing, so a last single seed can be sown.

An admin sees no other lab's requests, but gives out the roles, so could make an account that does. Any admin can demote or disable another.

## What's proved and what's tested
A rule that's *proved* holds for every input. One that's *checked* is tested as each change is saved, and a change that breaks it is refused. One that's only *tested* has been tried on examples.

These limits apply throughout.
- "The requester" is whoever has a request now. It's "their own request" for them, and also for whoever asked for it or has changed its quantity. An earlier release let those others approve it, and such an approval stands.
- The proofs take each person's role and lab as given. They also trust Stet's store, and say nothing about a call that crashes or never ends.
- The proofs rule out wrong changes and leaks. That a fair call is accepted, and that the page shows what the server sent, is only tested.

### Proved of every change
These hold for any mutation that's added later too, and are checked as well. The job that loads the fixed sample uses `skip_proof`, so its changes are only checked.

**Approvals**
- The lab's head approves first, then a curator, then a greenhouse manager. Each approval is in the approver's own name, and is never of their own request.
- Nobody ships their own request, or approves one on which their approval already stands. A request saved by an earlier release may still have two from one person.
- Only the requester changes the quantity, and that clears every approval. Otherwise an approval stands, except that the greenhouse's ends with its grow-out.
- Only the requester withdraws a request. Only its lab's head, a curator or a greenhouse manager declines one, and a manager only after it's promised and before it has bench space.

**Promises and shipments**
- A packet's promised seeds are the sum of its open promises, and a bench's committed trays are the sum of its grow-outs. That neither total can pass what's there is checked.
- A new promise goes behind every other on its line.
- Seed only ships with the lab head's and the curator's approvals. If it leaves fewer living seeds in the packet than the reserve, it has the greenhouse's too.
- No promise or shipment leaves fewer than 10 living seeds. A sowing, a test or a recount still can.
- When a request with no bench space comes to dip into the reserve, its history has a reason for the greenhouse step. That the reason is current and true is only checked.

**Hand-overs**
- A request never leaves the lab that it was made in.
- Only its requester or that lab's head hands it over. It goes to someone in that lab who has no approval standing on it.
- A hand-over changes whose request it is, and its history says who handed it from whom to whom. Its other details stay, and so does every packet, ledger, bench, grow-out and other request.

**The greenhouse**
- An open request with the greenhouse's approval has its own grow-out under way, of its line and with enough trays.
- A grow-out keeps its line, bench and trays. It takes its steps in order, each by someone with the right role.
- Nobody gives up the unsown grow-out of their own request.
- Once a request has shipped, only a curator can give up its unsown grow-out. A curator gives up no other. Once even one seed is sown, a manager can give it up.
- One sowing takes at most half of the unpromised seeds, rounded up. No more is stocked than was harvested.

**Germination tests that the vault runs**
- Only a curator starts or ends one, and each start and end is in the ledger.
- Its start takes from 10 seeds to half of the unpromised ones, rounded up, off the count. It ends once, and that puts no seed back.
- Its result is out of the seeds that it took, and has the date that was saved at its start. A test from elsewhere can have any figures that a curator enters.
- While one is under way, no seed ships from its line, no harvest is stocked there, and no other test starts there.

**Striking out a test**
- Only a curator does it, and the ledger names them and the test that the line was going by. It moves no seed, and a test under way goes on.
- A test that's entered replaces the line's unless it's older. That the right one takes over after a strike-out is only checked.

**Records**
- A packet's count, latest test and reserve only change with a ledger entry, which accounts for the whole difference and names who did it. Only a curator recounts, and nothing can show that their count is true.
- Each shipment, sowing and stocked harvest is in the ledger, and the ledger has none that didn't happen.
- When a harvest is stocked or given up, its grow-out keeps the number harvested and who did that. The ledger has that number too, with the number stocked or the reason.
- Each change to a request is in its history, with who made it and the right quantity.
- Nothing in a ledger or a history is ever edited, and a closed request never changes.

Some of these assume that the saved requests are valid, as src/validity.stet defines it. That's checked when a new release starts, and it's proved that each mutation keeps them so.

### Proved of one function
These cover today's code, and not a new query or mutation that goes round it.

**Figures and steps**
- Living seeds are rounded down. The spare seeds, the trays and the most that can be sown are worked out exactly.
- The seeds ahead of a request are those of the earlier open promises on its line. A promised request with no bench space waits for the greenhouse just when it and those seeds would dip into the reserve. `ship` refuses it until it has bench space or no longer dips.
- Once `reserve.review` has run on a line, each of its open requests with no bench space has the greenhouse step just if it dips.
- `hand_over` gives a request to the person that was chosen, and only if they've accepted their invitation and aren't disabled. It refuses if the request has changed hands since the version that the caller's page sent.

**Dates.** Working out the vault's today from its time zone, and passing it to the last two of these, is only tested.
- `ship` never sends seed from a line that's due for a test.
- `standing.wait_on` says that a line has to wait just when it's due or has a test under way. Showing its requests as waiting is only tested.
- `TestResult.checked` refuses a test that's dated after today.

**Who sees a request**
- A request and its history can be read by its own lab and by curators. A greenhouse manager can read one that has ever had the greenhouse step. Nobody else can.
- The console and the list of requests hold only those that the reader may see.
- Reading any other request gets the same refusal as one that doesn't exist. So does asking who it waits for, or whom it could be handed to. So does acting on it through `access.case_to_act_on`, though it isn't proved that each mutation starts there.
- A request's page is sent its purpose just for its own lab and for curators. For a manager outside that lab, someone else's reason for declining it is worded as just "Declined the request."
- The compiler checks that little else looks inside a request: the rules, the store's indexes, and a line's queue, which has each open request's lab and quantity. Three functions may read a queue, and the one that names a request from it only answers a curator.

That no other reply gives away a request, its purpose or that reason is only tested. A new query could do so, or could learn which lab wants which line from the requests' keys and indexes or from the grow-outs.

### Only checked as each change is saved
The tests break each of these on purpose, apart from the first.
- No more is promised than a packet holds, and no more trays are committed than a bench has. With the proved totals above, that's why nothing is promised twice. Both limits are on the types, and a claim fails if either is removed.
- No mutation ships from a line that's due. The rules aren't told the vault's zone, so this check begins a day after the due date does in UTC.
- Only a line's latest test is struck out, never its only remaining one, and the latest of the rest takes over.
- A history tells of each test that takes a request with bench space into the last seeds. What it says of a hold is true, with the right test and figures.
- An open request's history last says that it has the greenhouse step just when it needs it, with the true cause and figures.
- No mutation ships a request that has that step without bench space, and no shipment gives another request the step. A greenhouse manager only books or declines a request that has it.
- A curator's test result, strike-out, recount, new reserve or stocked harvest doesn't take an open request of their own out of the reserve.
- A history belongs to its request's lab, and has no deed that didn't happen.
- Only an admin changes the labs, who is in them, or someone else's name.

### Only tested
- Accounts, roles, the whole page, and the wording of histories and ledgers.
- A lab does see its own requests, and a request's page has the true cause and today's figures in its reason.
- A request or a grow-out has no button that can only be refused.
- A request is never shown as the turn of someone whose own it is.
- A request's page names the test that holds it, and never goes by one that's struck out.
- Each form's date starts empty, and each row and form for a line's seed shows its code. src/forms.tests finds the forms by pressing the buttons on a curator's and a manager's screens.
- A test starts on the vault's today, and a form only ends or strikes out the test that it was opened for.
- The Testing screen's order, and who may read it.
- The hand-over form lists just those it can go to, and only for someone who may use it.
- A bench's name is new, and ending a request frees its unsown trays.

The tests include races, lost replies and restarts, and src/model.tests compares generated runs with a plain model. src/crowding.tests holds a lab's screens and a few changes to a budget, with 8,000 requests on one line, and the Testing screen with 2,000 lines. A list still reads a line's queue once for each open promise on it. A request's stage depends on the date, so an open screen's requests are read again every 2 seconds. test/readme_start.py starts the built server by the command at the top of this page, and invites someone.

## Finding your way
    stet run --watch    # serves it at http://127.0.0.1:8081, and shows each change that you save
    stet test           # needs Node 22.15 or later
    stet prove
    stet accept         # records the saved types after they change

- share/packet.stet has the arithmetic, and src/standing.stet works out where a request stands. src/testing.stet runs germination tests, src/curation.stet records and strikes them out, and src/hand_overs.stet hands requests over.
- src/state.stet has the tables and lists the rules, which are in the files named *_rules.stet. src/access.stet says who may see and do what.
- src/queue_spec.stet, src/privacy.stet and src/validity.stet say what the proofs mean by a queue, by who may see a request, and by valid rows.
- site/src/ is the page. It uses Stet's look, data tables, dialogs, toasts and combobox. It leaves out tabs and tooltips, so that a request's steps, reason and figures all show at once. A line's tests and ledger are lists and not data tables, since they're read in one order. The hand-over form has a plain select and not the combobox, since a lab has few people, and two may share a name.

## Putting it online
Stet's pages are experimental, and `stet doc KNOWN.pages` lists their known bugs.

For a hosting service, run `stet release --verify --target x86_64-linux-gnu` and then `stet deploy docker`, which adds a Dockerfile and out/backup. Ship everything in out/, and give it these settings. `stet doc DEPLOY BACKUPS` has the rest.
- HOST=0.0.0.0 serves other machines, and PORT is 8080 by default. HOSTS lists the names that people call it by, separated by commas, such as notes.example.com or a router's nas.lan or nas.fritz.box. The server refuses any other, apart from an address or a local name such as localhost.
- STET_BEHIND_PROXY=https says that a proxy in front of it handles TLS. With no proxy, as on a local network, set it to `none`. Passwords and cookies then travel unencrypted.
- DATA is the folder that it saves in, which has to be on a disk that lasts. After the first start, set DATA_THERE=1, so that it won't start empty if that disk is missing. Back it up with `out/backup --from FOLDER --to NEW_FOLDER`, and never with cp.
- TZ is the vault's time zone. Without it, that's the machine's, which is UTC in most containers. The server won't start with a zone that has no file in /usr/share/zoneinfo, but a POSIX rule such as JST-9 needs none.
- ADMIN_EMAIL and ADMIN_PASSWORD add an admin. Use an address that's yours, since its mail can reset the password. If no admin can sign in, a new address adds another.
- SMTP is the mail relay's HOST:PORT, and SMTP_LOGIN is user:password@HOST if it needs a login. MAIL_FROM is the sender's address, and SITE_URL is where a mail's links lead. Don't use `SMTP=log` there, since whoever reads the log could then take over any account.

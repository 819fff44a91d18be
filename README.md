# Seed Vault

A web app for withdrawing rare barley seed. Each line is one packet, shown as a gauge of the seeds that are counted, likely alive and promised. A request needs its lab head and then the curator. If it dips into the line's reserve, the greenhouse also has to commit bench space for growing replacements. An open request can be handed over to a colleague in its lab. Curators run germination tests on a packet's own seeds, and nothing ships from a line that's due for one or has one under way. NOTES.md has the rules, and the questions that are still open.

    stet build
    ADMIN_EMAIL=you@example.com ADMIN_PASSWORD=… SMTP=log tmp/main    # then open http://127.0.0.1:8080

Sign in as that admin, and either add your labs and invite people, or load the sample from the console. The sample's people share a password that you choose. Try marit@vault.example (curator), tomas@ (greenhouse), adaeze@ (lab head) and priya@ (researcher). `SMTP=log` prints each invitation in the server's log instead of mailing it. With no SMTP setting at all, nobody can be invited.

The vault's time zone is the server's, which the usual TZ setting chooses, as in `TZ=Europe/Oslo`. No germination test can be dated after today in that zone, and a line falls due at midnight there.

One sowing takes at most half of a packet's unpromised seeds, rounded up. That limit is for each sowing, so a last single seed can be sown.

An admin sees no other lab's requests, but gives out the roles, so could make an account that does. Any admin can demote or disable another.

## What's proved and what's tested
### Proved of every mutation
These hold for any mutation that's added later too, and are checked again as each change is saved. The one exception is the background job that loads the fixed sample. It uses `skip_proof`, so its changes are only checked.
- A packet's promised seeds are the sum of its open promises, and a bench's committed trays are the sum of its grow-outs.
- Each approval is given in turn, in the approver's own name, by someone with that role, and never by the requester. A new promise goes behind every other on its line.
- Nobody ships their own request, or gives an approval while another of theirs stands on that request. Two that an earlier release saved aren't judged.
- A request never leaves the lab that it was made in. Only its requester or that lab's head hands it over, and only to someone in that lab who has no approval standing on it. Every rule here about the requester means whoever that is at the time, and not someone who has handed it over.
- A hand-over changes only its request's requester, count of hand-overs and history, which says who handed it from whom to whom. It changes no packet, ledger, bench or grow-out, and no other request or history.
- An approval stands until the quantity changes. Only the requester changes that, and it clears them all. The greenhouse's also ends with its grow-out.
- While an open request has the greenhouse's approval, it has a grow-out of its own under way, of its line and with enough trays. A grow-out keeps its line, bench and trays, and takes its steps in order, each by the right person.
- Once a request has shipped, its grow-out keeps its trays until it's sown, unless a curator other than the requester gives it up. A curator gives up no other.
- One sowing takes at most half of the unpromised seeds, rounded up, and no more is stocked than was harvested.
- Seed only ships with the lab head's and the curator's approvals. A shipment that leaves less than the reserve in the packet also has the greenhouse's. Counting the promises ahead of it too is proved of `ship`, and only checked of any other mutation.
- No promise or shipment leaves fewer than 10 living seeds.
- While a line has a test under way, no seed ships from it, no harvest is stocked into it, and no other test is started on it.
- Only a curator starts or ends a test. Its start takes just its own seeds off the count, with a ledger entry. They're at least 10, and at most half of the unpromised ones, rounded up. It ends once, with an entry, and that leaves the count as it is. A result is of the test's own seeds, and has the date that was saved at its start. A later recount can still be to any number.
- A packet's count, test and reserve only change with a ledger entry that accounts for the whole difference, in the caller's name. Each shipment, sowing and stocked harvest has its entry, and each such entry has one of those behind it. A recount can be to any number, but only by a curator. A ledger is never edited.
- No change makes an open request with no bench space dip into the reserve, counting the promises ahead of it, without a reason for the greenhouse step in its history. That this is the latest word on the step, and is true, is only checked.
- Only the requester withdraws a request. Only its lab's head, a curator or a greenhouse manager declines one, and a manager only once it's promised and before it's booked. That it also has to dip is only checked.
- Each change to a request is told in its history, with who made it and the quantity. A history is never edited, and a closed request never changes.

The proofs about turns, grow-outs and reasons rest on the saved requests being valid, as src/validity.stet defines it. It's proved that each mutation keeps them so, and that's checked when a new release starts.

### Proved of one function
- Living seeds are rounded down, and the spare seeds, the trays and the most that can be sown are worked out exactly. The rules share that arithmetic with the code, but have their own versions of the caller's role and of what a request or a grow-out holds.
- `ship` never sends seed from a line that's due for a test, and `standing.wait_on` gives a reason to wait just when a line is due or has a test under way. That's proved against a second version of the rule on anniversaries. Working out the vault's today from its time zone is only tested, and so is showing a request as waiting.
- `hand_over` gives a request to the person that it names, and only if they've accepted their invitation, aren't disabled, and it hasn't changed hands since the caller's page showed it. That the page sends what it showed is only tested.
- `TestResult.checked` refuses a test that's dated after the day it's given. That each form calls it with the vault's today is only tested.
- The seeds ahead of a request are those of the earlier open promises on its line. A promised request with no bench space waits for the greenhouse just when it and those seeds would dip into the reserve, and `ship` never lets it go.
- After `reserve.review`, each open request on the line with no bench space has the step just if it dips.
- A request or its history is opened just for its own lab, for a curator, and for a greenhouse manager if the history has ever had the greenhouse step. The compiler checks that nothing else opens one, but for the rules and a line's queue, which has each open request's lab and quantity. Just three functions may read a queue, and the one that names a request from it only answers a curator.
- A request's page is sent its purpose just for its own lab and for a curator. For a manager outside that lab, someone else's declining is worded as just "Declined the request." That nothing else in any reply gives a purpose or that reason away is only tested, and no proof would stop a new query from doing so.
- The console and the list of requests hold only requests that the caller may see. Reading any other, or asking who it waits for or could be handed to, gets the same refusal as one that doesn't exist, and so does `access.case_to_act_on`, which each mutation of a request calls first. These proofs don't cover what other figures might give away. Nor do they stop a new query from reading the keys and indexes of the requests, or the grow-outs, which say which lab wants which line.

All the proofs are about calls that return, and take Stet's store on trust.

### Only checked as each change is saved
A change that breaks one of these is refused, and the tests break each on purpose, apart from the first.
- No more is promised than a packet holds, and no more trays are committed than a bench has. Those limits are on the types, and a claim fails if either is removed.
- No other mutation ships from a line that's due. The rules aren't told the vault's zone, so this check begins a day after the due date does in UTC.
- What a history says of a test's hold is true, with the right test and figures.
- An open request's history last says that it has the greenhouse step just when it needs it, with the true cause and figures.
- A request with that step only ships with bench space, no shipment gives another request the step, and a greenhouse manager only books or declines one that has it.
- A curator's test result, recount, new reserve or stocked harvest doesn't take an open request of their own out of the reserve.
- A history belongs to its request's lab, and has no deed that didn't happen.
- Only an admin changes the labs, who is in them, or someone else's name.

### Only tested
That fair calls are accepted and a lab does see its own requests, that a request's page has today's figures in its reason, that a request or a grow-out has no button that can only be refused, that each hold by a test is told and is named on the request's page, that a test starts on the vault's today and a form only ends the test that it was opened for, the Testing screen's order and who may read it, that the hand-over form lists just those it can go to, and only for someone who may use it, that a bench's name is new, that ending a request frees its unsown trays, the wording of histories and ledgers, accounts, that replies give nothing else away to another lab, and the whole page. The tests include races, lost replies and restarts, and src/model.tests compares generated runs with a plain model. src/crowding.tests holds a lab's screens and a few changes to a budget, with 8,000 requests on one line, and the Testing screen with 2,000 lines. A list still reads a line's queue once for each open promise on it. A request's stage depends on the date, so an open screen's requests are read again every 2 seconds. test/readme_start.py starts the built server by the command at the top of this page, and invites someone.

## Finding your way
    stet run --watch    # serves it at http://127.0.0.1:8081, and shows each change that you save
    stet test           # needs Node 22.15 or later
    stet prove
    stet accept         # records the saved types after they change

- share/packet.stet has the arithmetic, and src/standing.stet works out where a request stands. src/testing.stet runs germination tests, and src/hand_overs.stet hands requests over.
- src/state.stet has the tables and lists the rules, which are in the files named *_rules.stet. src/access.stet says who may see and do what.
- src/queue_spec.stet, src/privacy.stet and src/validity.stet say what the proofs mean by a queue, by who may see a request, and by valid rows.
- site/src/ is the page. It uses Stet's look, data tables, dialogs, toasts and combobox. It leaves out tabs and tooltips, so that a request's steps, reason and figures all show at once. A line's tests and ledger are lists and not data tables, since they're read in one order. The hand-over form has a plain select and not the combobox, since a lab has few people, and two may share a name.

## Putting it online
Stet's pages are experimental, and `stet doc KNOWN.pages` lists their known bugs.

For a hosting service, run `stet release --verify --target x86_64-linux-gnu` and then `stet deploy docker`, which adds a Dockerfile and out/backup. Ship everything in out/, and give it these settings. `stet doc DEPLOY BACKUPS` has the rest.
- HOST=0.0.0.0 serves other machines, and PORT is 8080 by default. HOSTS lists the names that people call it by, separated by commas, such as notes.example.com or a router's nas.lan or nas.fritz.box. The server refuses any other, apart from an address or a local name such as localhost.
- STET_BEHIND_PROXY=https says that a proxy in front of it handles TLS. With no proxy, as on a local network, set it to `none`. Passwords and cookies then travel unencrypted.
- DATA is the folder that it saves in, which has to be on a disk that lasts. After the first start, set DATA_THERE=1, so that it won't start empty if that disk is missing. Back it up with `out/backup --from FOLDER --to NEW_FOLDER`, and never with cp.
- TZ is the vault's time zone. Without it, that's the machine's, which is UTC in most containers. The server won't start with a zone that has no file in /usr/share/zoneinfo, but a POSIX rule such as JST-9 needs none.
- ADMIN_EMAIL and ADMIN_PASSWORD add an admin. Use an address that's yours, since its mail can reset the password. If no admin can sign in, a new address adds another.
- SMTP is the mail relay's HOST:PORT, and SMTP_LOGIN is user:password@HOST if it needs a login. MAIL_FROM is the sender's address, and SITE_URL is where a mail's links lead. Don't use `SMTP=log` there, since whoever reads the log could then take over any account.

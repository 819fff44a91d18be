# Notes

## Open questions
- **May a manager give up the unsown grow-out of their own request before it ships?** Today they may not, since the ticket refuses that to everyone whose own it is. Its cases only show a curator, after shipping. A manager doing it earlier would only send their own request back a step.
- **Does declining a promise that's ahead of one's own count as ending its dip?** Today it doesn't, so a curator may still do that, and the history names them.

## Rules that must always hold
### Who may see and do what
Each account has one role, and may belong to one lab. The admin invites everyone.

A request is the *own* of its present requester and, for good, of whoever asked for it or has changed its quantity. Merely having held it doesn't count.

| Who | Sees | Does |
|-|-|-|
| Everyone who is signed in | Every line, its gauge, its germination tests, its due date and any test under way | |
| Anyone in a lab | That lab's requests | Requests seed, and changes, withdraws or hands over the requests that they're the requester of |
| A lab head | The same | Gives their lab's first approval, and declines or hands over its requests |
| A curator | Every request, each packet's ledger, the greenhouse and the Testing screen | Promises, declines and ships seed. Starts, finishes and abandons tests. Adds lines, records tests from elsewhere and counts, strikes out a line's latest test, sets reserves, and takes harvests into stock. Gives up the unsown grow-out of a request that has shipped |
| A greenhouse manager | Requests that have ever needed the greenhouse, but not what another lab's are for. Also each packet's ledger, and the greenhouse | Commits bench space, or declines at that step. Runs the benches and the grow-outs |
| An admin | The accounts, and no requests but their own lab's | Adds labs, invites people, gives roles, and loads the sample |

### Requests
1. A request needs its lab's head, and then the curator.
2. One that dips into the line's reserve also needs the greenhouse manager to commit bench space before it ships.
3. When a poor germination result arrives, each unshipped request that now dips into the reserve gains that step, and shows why.
4. The same seeds are never promised twice, even when two approvals land together.
5. The same bench space is never promised twice.
6. Nobody approves their own request, whoever has it now, or approves in someone else's name. Nor is a request handed to someone whose approval stands on it.
7. Changing the quantity clears a request's approvals. Its history is only ever added to.
8. A researcher never sees another lab's request.
9. No promise or shipment leaves a line with fewer than 10 living seeds.
10. A request that's been shipped, declined or withdrawn never changes again.
11. An open request only has the greenhouse's approval while its own grow-out is under way, and a grow-out never changes its line, bench or trays.
12. No seed comes into a packet or leaves it without an entry in its ledger that says how.
13. Nobody ships their own request, or gives two of its standing approvals.
14. Bench space that a shipment relied on is never given up unsown without a curator.
15. A greenhouse manager never learns what another lab wants seed for.
16. No seed ships from a line that's due for a test or has one under way.
17. A test's seeds leave the count exactly once, never come back, and are never promised ones.
18. A hand-over moves no seed and no bench space, and changes no other request.
19. A request never leaves the lab that it was made in.
20. A line goes by its latest test that isn't struck out.
21. A request's page and history never give a false cause.

## Other rules
A refused change saves nothing, and the page offers no button that can only be refused. That includes bench space when no bench has room, a quantity of a line that can spare none, and starting a test where no number of seeds fits, striking out a test where the curator may not, and stocking a packet that's full, is being tested or has a saved test that's dated ahead.

### Packets
- Two lines may share a name. So each row that names a line shows its code too, and so does each form for sowing, harvesting, stocking, giving up, testing, recounting or shipping. Searching the grow-outs finds a code.
- The seeds likely alive are the count times the share that sprouted in the latest test, rounded down.
- The latest test is the one with the latest date, or of two on one date, the one entered last. Recording one from elsewhere takes no seeds, and nor does a new line's or a harvest's.
- No test is entered with a date after today in the vault's time zone, whether for a new line, a retest or a harvest. Each form's date starts empty and is required, and the refusal names that today. A test that's already saved stays, whatever its date, until it's struck out.
- A request is for seeds as they're counted, since nobody can tell which are alive.
- Each line has a reserve of at least 10 living seeds. A request dips into it if it would leave fewer, once it and the promises made before it have gone. Leaving exactly the reserve isn't a dip.
- Seeds are promised when the curator approves. Until then a request holds nothing. A line's promised total is no secret.
- A recount can't go below what's promised. The curator declines a request first.
- A request that would take the last 10 living seeds is refused when it's made.
- A curator's test, strike-out, recount, change of reserve or stocking of a harvest is refused if an open request of their own dips into the reserve before it, and wouldn't after it. Another curator has to do it. That goes for any open request, whether or not it's promised or has bench space.
- A curator may lower a reserve before they ask, or decline a promise that's ahead of their own. The ledger or the history names them.
- Every greenhouse manager reads the reason for a recount, for abandoning or striking out a test and for giving up a grow-out. It's up to its writer to keep a lab's purpose out of it, and each form whose reason a manager can read says so.
- A line's gauge gives the seeds left alive after its promises, and says so.

### A test under way
- A curator starts a test with at least 10 seeds, and at most half of the unpromised ones, rounded up. The form and the refusal give that range, and where no number fits, the page says why. Any line can be tested from its own page, whether or not it's due.
- The count drops at once, with a ledger entry. A request that then dips into the reserve gains the greenhouse step, with the test's seeds as the reason.
- A line has at most one test under way, and meanwhile no harvest is stocked into it.
- Any curator finishes it by entering how many sprouted. The result is dated the day that the test started, in the vault's time zone. It then acts as any test that's entered at that moment, also toward a curator's own request.
- Or any curator abandons it, with a reason for the ledger. There's no result, and no seed comes back.
- If the vault's clock or zone has gone back to before the day that a test started, it can't be finished until that day.
- A test ends only once. A form that was opened for one test never ends a later one.
- Recording a test from elsewhere doesn't end the one under way.
- A curator may end their own request's wait by recording a test from elsewhere, or by abandoning or striking out one, so long as that doesn't take their request out of the reserve. The ledger names them, and a colleague still has to ship it.
- No test can be started on a line with under 19 unpromised seeds. If it's due, its promises wait until one of them is ended, a harvest is stocked, or a test from elsewhere is recorded.

### Striking out a test
- A curator strikes out a line's latest test, whatever its source, with a reason. A line's only remaining test can't be struck out.
- The latest of the rest takes over, and acts as a result that's entered at that moment. A request's history says that a later test was struck out, and names the one that took over.
- No seed moves, and a test under way goes on. A harvest whose test is struck out stays in stock.
- The struck test stays in the line's list, marked, and never counts again. The ledger names the test, the curator and the reason.
- A form that was opened for one test never strikes out another, even one with the same date and figures.

### Tests fall due
- A line is due from the fifth anniversary of its latest test, or from the second if under 85% sprouted, by the vault's today. A test of 29 February falls due on 1 March.
- While a line is due or has a test under way, requests for it are still made, approved, promised and given bench space, and their approvals stand.
- One that would otherwise be ready is "Waiting for a test", and is nobody's turn. It shows the day that the test started, or with no test under way, the due date. It's ready again as soon as neither holds.
- The list of lines opens with the earliest due date first.
- The Testing screen has the tests under way, by the day that they started. Then come the other lines that are due or will be within 90 days: those with promised seeds first, and then by due date. Ties go by code. It's paged.
- A curator's console counts the due lines that have no test under way.

### The greenhouse step
- The greenhouse comes last, after the curator.
- Anything else that changes a packet can add the step too, such as a recount, a test's seeds or another promise. The step goes away if it's no longer needed, unless bench space has been committed.
- The reason on a request's page names what added the step, with today's figures. Its history keeps the figures of the time.
- If that was its quantity, and the line has changed since, the page says so. If it was a test that has been struck out, the page says that, and names the test that counts now. The same goes for a test that holds it.
- A request that had stopped dipping loses the step when its grow-out is given up or stocked, and its history says just that. If its own harvest's test then makes it dip, that test adds the step afresh.
- A request that dips into the reserve ships after the ordinary ones that were promised before it, so that it doesn't push them in too. Until then, its page tells the curator which to ship first. Its own lab only sees "Ready to ship".
- A promised request that would now take the last 10 living seeds is held until it's made smaller or the packet recovers.
- If a test's start or any result, including its own harvest's, takes a request with bench space into the last 10 living seeds, its history names that test as putting it on hold, and later says when the hold is over. Until then its page names that test in place of what added the step, also while it waits for new trays. No test is named for a hold from before this rule, or for a request that had no bench space when it came to be too deep.
- A request takes one tray for every 50 seeds, rounded up. A grow-out stays on one bench, so a request that fits none has to be made smaller.
- Outside their own lab, a manager never gets a request's purpose, or a reason for declining it that someone else wrote. They still see that it was declined, and by whom.

### Grow-outs and harvests
- A new bench's name has to differ from the others by more than its case, or white space at its ends. Any run of white space counts as one space. Benches that are already saved stay.
- A grow-out is booked, sown, harvested and then taken into stock. It holds its trays until it's harvested or given up.
- The greenhouse manager can also book one with no request, to rescue a weak line.
- One sowing takes at most half of the packet's unpromised seeds, rounded up. The form and the refusal give that number.
- A harvest only counts as stock once the curator has mixed it into the packet and tested the mix. That test becomes the latest. It may be dated before the harvest was recorded, since paperwork runs late.
- No more is stocked than was harvested. A curator who really finds more recounts afterward, with a reason.
- Once a harvest is stocked or given up, its row and the line's ledger keep the number harvested, beside the number stocked or who gave it up and why. A grow-out that was over before this rule shows what it did then.
- Once a request has shipped, its unsown grow-out is given up only by a curator, with a reason, and that frees the trays. Every other grow-out is a manager's to give up, including one that's been sown.
- Neither a curator nor a manager gives up the unsown grow-out of their own request, whether or not it has shipped.
- A sowing may be of a single seed, even for a request that has shipped. The ledger names the manager.
- Changing, withdrawing or declining a request frees its trays, unless they've been sown.
- If a grow-out is given up or stocked before its request has shipped, that approval ends. A request that still dips into the reserve needs bench space again.

### Handing a request over
- An open request is handed over by its requester, or by a head of its lab, whether or not the requester is still in that lab. It can be handed over any number of times.
- It goes to someone in its lab other than its requester, who has accepted their invitation, isn't disabled, and has no approval standing on it. Their role doesn't matter, so a head can take it themselves.
- The form lists just those people, in order of name. If there's nobody, the page says so in place of the button. Only someone who may hand it over gets that list.
- From then on the new person is its requester, on every screen, and alone changes or withdraws it. An earlier requester may decline it, if their role allows.
- Its next step is never shown as the turn of anyone whose own request it is. An approval that such a person gave before this rule stands.
- It keeps its reference, purpose, quantity, date, stage, approvals, bench space and place among the promises.
- Its history says who handed it over, from whom and to whom.
- A hand-over from a page that shows the request as it was before it last changed hands is refused, even if it has since come back to the same person. So is any other decision on it from that page.

### People
- Someone who leaves a lab no longer sees its requests, including those that they made.
- Someone who is disabled, or hasn't accepted their invitation, isn't named as an approver, and doesn't count as a lab's head.
- Where a request waits for the reader, its page says "you" in place of their name, ahead of any others.
- An admin can't change their own role or lab.
- An approval stands if the person who gave it later loses their role.
- Someone whose approval stands on a request can't give another on it, whatever their role has become. It isn't shown as their turn, and doesn't wait for them by name. An approval that was cleared or has ended doesn't count, and shipping isn't an approval. Two that one person gave before this rule both stand.
- A lone lab head's own request waits until an admin names a second head. A curator's or a manager's own waits for a colleague in the same way.
- There's no cap on requests. Everyone is invited, and an admin can disable whoever floods the vault.

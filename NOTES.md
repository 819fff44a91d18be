# Notes

README.md explains the words that are used here, and lists the program's known limits. There are no open questions.

## Rules that must always hold
An admin invites everyone. Each account has one role, and may belong to one lab. Nobody sees or does more than this table gives them.

| Who | Sees | Does |
|-|-|-|
| Everyone who is signed in | Every line, with its gauge, its promised total, its germination tests, its due date and any test under way | |
| Anyone in a lab | That lab's requests, for as long as they're in it | Requests seed |
| A request's requester | | Changes, withdraws or hands over that request, if they can see it |
| A lab head | | Gives their lab's first approval, and declines or hands over its requests |
| A curator | Every request, each packet's ledger, the greenhouse and the Testing screen | Promises, declines and ships seed. Starts, finishes and abandons tests. Adds lines, records tests from elsewhere and counts, strikes out tests, sets reserves, and takes harvests into stock. Gives up the unsown grow-out of a request that has shipped |
| A greenhouse manager | Requests that have ever needed the greenhouse, each packet's ledger, and the greenhouse | Commits bench space, or declines at that step. Runs the benches, and books, sows and harvests grow-outs. Gives up any grow-out that isn't a curator's to give up |
| An admin | The accounts | Adds labs, invites people, gives roles and labs to others, and loads the sample |

1. A request needs its lab's head, and then a curator. One that dips into the reserve then needs a greenhouse manager to commit bench space before it ships.
2. When a poor germination result, or any other change to a line, makes an unshipped request dip, it gains the greenhouse step and shows why.
3. A request's page and history never give a false cause.
4. No more seeds are promised than a packet holds, and no more trays are committed than a bench has, even when two approvals land together.
5. No promise or shipment leaves a line with fewer than 10 living seeds.
6. Nobody clears the way for their own request. A request is the *own* of its present requester and, for good, of whoever asked for it or has changed its quantity. Merely having held it doesn't count.
   - They don't approve it or ship it, and it's never shown as their turn. If nobody else has the role, it waits until an admin names someone.
   - They don't give up its grow-out while that's unsown, whether or not it has shipped.
   - As a curator, they don't end its dip by a test result, a strike-out, a recount, a new reserve or a stocked harvest. That goes for any open request, whether or not it's promised or has bench space.
   - That's all that the rule forbids. A curator may lower a reserve before they ask, decline a promise that's ahead of their own, or end their request's wait for a test. The ledger or the history names them.
7. Each approval is in the approver's own name. Someone whose approval stands on a request neither gives it another nor is handed it, whatever their role has become. An approval that was cleared or has ended doesn't count, and shipping isn't an approval.
8. Changing the quantity clears a request's approvals. Its history is only ever added to.
9. A request that's been shipped, declined or withdrawn never changes again.
10. A request never leaves the lab that it was made in. A hand-over changes nothing but its requester, so it moves no seed and no bench space, and changes no other request.
11. A researcher never sees another lab's request. A greenhouse manager is never sent another lab's purpose, or someone else's reason for declining that lab's request, though they see who declined it.
12. An open request only has the greenhouse's approval while its own grow-out is under way, and a grow-out never changes its line, bench or trays.
13. Bench space that a shipment relied on is never given up unsown without a curator.
14. No seed comes into a packet or leaves it without an entry in its ledger that says how.
15. No seed ships from a line that's due for a test or has one under way.
16. A test's seeds leave the count exactly once, never come back, and are never promised ones.
17. A line goes by its latest test that isn't struck out. That's the one with the latest date, or of two on one date, the one entered last.

## Other rules
### Every screen
- A refused change saves nothing, and the page offers no button that can only be refused.
- A decision from a page that's out of date is refused. That includes a request that has changed hands since, even if it has come back to the same person. A form that was opened for one test never ends or strikes out another, even one with the same date and figures.
- Two lines may share a name. So each row that names a line shows its code too, and so does each form for sowing, harvesting, stocking, giving up, testing, recounting or shipping. Searching the grow-outs finds a code.
- Every greenhouse manager reads the reason for a recount, for abandoning or striking out a test and for giving up a grow-out. It's up to its writer to keep a lab's purpose out of it, and each form whose reason a manager can read says so.

### Requests and promises
- A request holds no seeds until it's promised. One that would take the last 10 living seeds is refused when it's made.
- Leaving exactly the reserve isn't a dip, and no reserve is under 10.
- Until a quantity is typed, a line's gauge gives the seeds left alive after its promises, and says so.
- A recount can't go below what's promised. The curator declines a request first.
- A request that dips only waits for an earlier ordinary one that it would push into the reserve. Until then, its page tells the curator which to ship first. Its own lab only sees "Ready to ship".
- Where a request waits for the reader, its page says "you" in place of their name, ahead of any others. It only names those who could take the step.
- Someone who is disabled, or hasn't accepted their invitation, can't take a step or be handed a request, and doesn't count as a lab's head.
- An approval stands if the person who gave it later loses their role.

### Handing a request over
- An open request can be handed over any number of times, whether or not its requester is still in its lab.
- The new requester's role doesn't matter, so a head can take it themselves.
- The form lists just those that it can go to, in order of name. If there's nobody, the page says so in place of the button. Only someone who may hand it over gets that list.
- From then on the new person is its requester on every screen. They withdraw it in place of declining it, but an earlier requester may decline it if their role allows.
- Its history says who handed it over, from whom and to whom.

### The greenhouse step and holds
- The step goes away once the request no longer dips, unless bench space has been committed. Then it goes when that grow-out is given up or stocked, and the history says just that. If the request's own harvest's test then makes it dip, that test adds the step afresh.
- The reason on a request's page names what added the step, with today's figures. Its history keeps the figures of the time. If the cause was its quantity, and the line has changed since, the page says so.
- A promised request that would now take the last 10 living seeds is held until it's made smaller or the packet recovers.
- If a test's start or any result, including its own harvest's, does that to a request with bench space, its history names that test as putting it on hold, and later says when the hold is over. Until then its page names that test in place of what added the step, also while it waits for new trays. No test is named for a request that had no bench space at the time.
- If the test behind a step or a hold has been struck out, the page says that, and names the test that counts now.

### Benches, grow-outs and harvests
- A new bench's name has to differ from the others by more than its case, or white space at its ends. Any run of white space counts as one space.
- A request takes one tray for every 50 seeds, rounded up. A grow-out stays on one bench, so a request that fits none has to be made smaller.
- A manager can also book a grow-out with no request, to rescue a weak line.
- A grow-out holds its trays until it's harvested or given up, which takes a reason. Changing, withdrawing or declining its request frees them too, unless they've been sown.
- If it's given up or stocked before its request has shipped, a request that still dips needs bench space again.
- The sowing form and its refusal give the most that one sowing can take.
- A harvest only counts as stock once a curator has mixed it into the packet and tested the mix. That test becomes the latest. It may be dated before the harvest was recorded, since paperwork runs late.
- A curator who really finds more seeds than were harvested recounts after stocking, with a reason.
- Once a harvest is stocked or given up, its row and the line's ledger keep the number harvested, beside the number stocked or who gave it up and why.

### Germination tests
- No test is entered with a date after the vault's today, and the refusal names that day. Each form's date starts empty and is required.
- A test from elsewhere takes no seeds, and nor does a new line's or a harvest's. It doesn't end a test that's under way.
- A curator starts the vault's own test with at least 10 seeds, and at most half of the unpromised ones, rounded up. The form and the refusal give that range, and where no number fits, the page says why. Any line can be tested from its own page, whether or not it's due.
- A line has at most one test under way, and meanwhile no harvest is stocked into it.
- Any curator ends it, once. They abandon it with a reason for the ledger, or finish it by entering how many sprouted. The result is dated the day that the test started, and acts as any test that's entered at that moment. If the vault's clock or zone has gone back, it can't be finished until that day.
- A curator strikes out a line's latest test, whatever its source, with a reason. A line's only remaining test can't be struck out.
- The latest of the rest then acts as a result that's entered at that moment. A request's history says that a later test was struck out, and names the one that took over. No seed moves, a test under way goes on, and a harvest stays in stock.
- The struck test stays in the line's list, marked, and never counts again. The ledger names the test, the curator and the reason.

### Tests fall due
- A line is due from the fifth anniversary of its latest test, or from the second if under 85% sprouted. A test of 29 February falls due on 1 March.
- While a line is due or has a test under way, requests for it are still made, approved, promised and given bench space, and their approvals stand.
- One that would otherwise be ready is "Waiting for a test", and is nobody's turn. It shows the day that the test started, or with no test under way, the due date. It's ready again as soon as neither holds.
- The list of lines opens with the earliest due date first. A curator's console counts the due lines that have no test under way.
- The Testing screen has the tests under way, by the day that they started. Then come the other lines that are due or will be within 90 days: those with promised seeds first, and then by due date. Ties go by code. It's paged.

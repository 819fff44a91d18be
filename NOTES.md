# Notes

## Open questions
The rules below allow each of these. They're what is left at the edges of the owner's answers.
- **May a curator clear the way for their own request by other means?** They can lower the reserve before they ask, or decline a promise that's ahead of theirs. The ledger or the history names them, and colleagues still have to promise and ship it.
- **Is a sowing of one seed enough?** A manager can sow a single seed for a request that has shipped, and then give the grow-out up with no curator. The alternative is a smallest sowing for each tray.
- **May the greenhouse read a curator's other reasons?** Every manager reads the reason for a recount, and for giving up a grow-out. A curator could give a purpose away there. The form for giving up says who will read it.

## Rules that must always hold
### Who may see and do what
Each account has one role, and may belong to one lab. The admin invites everyone.

| Who | Sees | Does |
|-|-|-|
| Everyone who is signed in | Every line, its gauge and its germination tests | |
| Anyone in a lab | That lab's requests | Requests seed, and changes or withdraws their own requests |
| A lab head | The same | Gives their lab's first approval, or declines its requests |
| A curator | Every request, each packet's ledger, and the greenhouse | Promises, declines and ships seed. Adds lines, records tests and counts, sets reserves, and takes harvests into stock. Gives up the unsown grow-out of a request that has shipped |
| A greenhouse manager | Requests that have ever needed the greenhouse, but not what another lab's are for. Also each packet's ledger, and the greenhouse | Commits bench space, or declines at that step. Runs the benches and the grow-outs |
| An admin | The accounts, and no requests but their own lab's | Adds labs, invites people, gives roles, and loads the sample |

### Requests
1. A request needs its lab's head, and then the curator.
2. One that dips into the line's reserve also needs the greenhouse manager to commit bench space before it ships.
3. When a poor germination result arrives, each unshipped request that now dips into the reserve gains that step, and shows why.
4. The same seeds are never promised twice, even when two approvals land together.
5. The same bench space is never promised twice.
6. Nobody approves their own request, or approves in someone else's name.
7. Changing the quantity clears a request's approvals. Its history is only ever added to.
8. A researcher never sees another lab's request.
9. No promise or shipment leaves a line with fewer than 10 living seeds.
10. A request that's been shipped, declined or withdrawn never changes again.
11. An open request only has the greenhouse's approval while its own grow-out is under way, and a grow-out never changes its line, bench or trays.
12. No seed comes into a packet or leaves it without an entry in its ledger that says how.
13. Nobody ships their own request, or gives two of its standing approvals.
14. Bench space that a shipment relied on is never given up unsown without a curator.
15. A greenhouse manager never learns what another lab wants seed for.

## Other rules
A refused change saves nothing, and the page offers no button that can only be refused. That includes bench space when no bench has room, a quantity of a line that can spare none, and stocking a packet that's full or whose saved test is dated ahead.

### Packets
- The seeds likely alive are the count times the share that sprouted in the latest test, rounded down.
- The latest test is the one with the latest date, or of two on one date, the one entered last. Recording one doesn't change the count.
- No test is entered with a date after today in the vault's time zone, whether for a new line, a retest or a harvest. The forms offer that today, and the refusal names it. A test that's already saved stays, whatever its date.
- A request is for seeds as they're counted, since nobody can tell which are alive.
- Each line has a reserve of at least 10 living seeds. A request dips into it if it would leave fewer, once it and the promises made before it have gone. Leaving exactly the reserve isn't a dip.
- Seeds are promised when the curator approves. Until then a request holds nothing. A line's promised total is no secret.
- A recount can't go below what's promised. The curator declines a request first.
- A request that would take the last 10 living seeds is refused when it's made.
- A curator's test, recount, change of reserve or stocking of a harvest is refused if an open request of their own dips into the reserve before it, and wouldn't after it. Another curator has to do it. That goes for any open request, whether or not it's promised or has bench space.

### The greenhouse step
- The greenhouse comes last, after the curator.
- Anything else that changes a packet can add the step too, such as a recount or another promise. The step goes away if it's no longer needed, unless bench space has been committed.
- The reason on a request's page names what added the step, with today's figures. Its history keeps the figures of the time.
- A request that dips into the reserve ships after the ordinary ones that were promised before it, so that it doesn't push them in too. Until then, its page tells the curator which to ship first. Its own lab only sees "Ready to ship".
- A promised request that would now take the last 10 living seeds is held until it's made smaller or the packet recovers.
- A request takes one tray for every 50 seeds, rounded up. A grow-out stays on one bench, so a request that fits none has to be made smaller.
- Outside their own lab, a manager never gets a request's purpose, or a reason for declining it that someone else wrote. They still see that it was declined, and by whom.

### Grow-outs and harvests
- A new bench's name has to differ from the others by more than its case, or white space at its ends. Any run of white space counts as one space. Benches that are already saved stay.
- A grow-out is booked, sown, harvested and then taken into stock. It holds its trays until it's harvested or given up.
- The greenhouse manager can also book one with no request, to rescue a weak line.
- One sowing takes at most half of the packet's unpromised seeds, rounded up. The form and the refusal give that number.
- A harvest only counts as stock once the curator has mixed it into the packet and tested the mix. That test becomes the latest. It may be dated before the harvest was recorded, since paperwork runs late.
- No more is stocked than was harvested. A curator who really finds more recounts afterward, with a reason.
- Once a request has shipped, its unsown grow-out is given up only by a curator other than the requester, with a reason, and that frees the trays. Every other grow-out is a manager's to give up, including one that's been sown.
- Changing, withdrawing or declining a request frees its trays, unless they've been sown.
- If a grow-out is given up or stocked before its request has shipped, that approval ends. A request that still dips into the reserve needs bench space again.

### People
- A request stays with the lab that it was made in. Someone who leaves the lab no longer sees it.
- Someone who is disabled, or hasn't accepted their invitation, isn't named as an approver, and doesn't count as a lab's head.
- An admin can't change their own role or lab.
- An approval stands if the person who gave it later loses their role.
- Someone whose approval stands on a request can't give another on it, whatever their role has become. It isn't shown as their turn, and doesn't wait for them by name. An approval that was cleared or has ended doesn't count, and shipping isn't an approval. Two that one person gave before this rule both stand.
- A lone lab head's own request waits until an admin names a second head. A curator's or a manager's own waits for a colleague in the same way.
- There's no cap on requests. Everyone is invited, and an admin can disable whoever floods the vault.

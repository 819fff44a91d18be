# Notes

## Open questions
The program allows each of these today, and each could do harm. The brief doesn't settle them, so they need the owner's answer before a release.
- **May a curator look after a line that they've requested?** One who is in a lab can lower its reserve, which takes the greenhouse step off their own request, and then ship it. The ledger names them. The alternative is to leave that line, and the shipment, to a colleague.
- **May one person give two of a request's approvals?** A lab head who is made a curator can promise what they approved as head. The alternative is a different person for each step.
- **May the greenhouse back out once the seed has shipped?** A manager can give up an unsown grow-out then, and the line is only listed as under its reserve. The alternative is to have the curator agree.
- **May a sowing empty a packet?** A manager can sow every unpromised seed, including the last 10 living ones, so one failed crop could end a line. The alternative is to hold some back, or have the curator agree.
- **How much should the greenhouse see?** A manager reads the purpose of any request that has ever dipped, even before its lab head has, and even if they belong to another lab. The alternative is to show just the line and the quantity, once it's promised.
- **What's the vault's time zone?** Without one, a test can be dated a day ahead by mistake. A poor result that's dated today then counts as older, and adds no step. The curator is told that a later test stands.
- **Should a harvest be checked against its grow-out?** The curator can stock more than was harvested, with a test that's dated before the harvest was recorded. That allows for late paperwork, and also for slips.
- **How many requests may one person make?** There's no limit, and no list is paged, so one account can bury the console in thousands of cards, to be declined one by one, or in time fill the server. A cap would have to allow for a lab that asks for a whole panel of lines.
- **May a grow-out span benches?** It can't, so a request that needs more trays than any bench has waits until it's made smaller or declined. Over 25,000 seeds, no bench can be large enough.

These have a harmless answer for now.
- **Who approves a lab head's own request?** Nobody approves their own, and no other lab may see it. So it waits for a second head of the same lab, and the page says so if there's none. A curator's or a greenhouse manager's own request waits for a colleague in the same way.
- **When does the greenhouse come in?** The brief doesn't say. Here it's last, after the curator, so that no bench is tied up for seed that's then refused.
- **Are dead seeds promised too?** Nobody can tell which seeds are alive, so a request is for seeds as they're counted, and the reserve is measured in the living seeds that are likely to be left.
- **Is the promised total a secret?** The brief puts it on every gauge, so a researcher can tell that some lab has been promised seed from a line. They can't tell which lab, or what for.

## Rules that must always hold
### Who may see and do what
Each account has one role, and may belong to one lab. The admin invites everyone.

| Who | Sees | Does |
|-|-|-|
| Everyone who is signed in | Every line, its gauge and its germination tests | |
| Anyone in a lab | That lab's requests | Requests seed, and changes or withdraws their own requests |
| A lab head | The same | Gives their lab's first approval, or declines its requests |
| A curator | Every request, each packet's ledger, and the greenhouse | Promises, declines and ships seed. Adds lines, records tests and counts, sets reserves, and takes harvests into stock |
| A greenhouse manager | Requests that have ever needed the greenhouse, each packet's ledger, and the greenhouse | Commits bench space, or declines at that step. Runs the benches and the grow-outs |
| An admin | The accounts, and no requests but their own lab's | Adds labs, invites people, gives roles, and loads the sample |

### Requests
1. A request needs its lab's head, and then the curator.
2. One that dips into the line's reserve also needs the greenhouse manager to commit bench space before it ships.
3. When a poor germination result arrives, each unshipped request that now dips into the reserve gains that step, and shows why.
4. The same seeds are never promised twice, even when two approvals land together.
5. The same bench space is never promised twice.
6. Nobody approves their own request, or approves in someone else's name.
7. Changing the quantity clears a request's approvals. Its history is only ever added to.
8. A researcher never sees another lab's request.
9. No promise or shipment leaves a line with fewer than 10 living seeds.
10. A request that's been shipped, declined or withdrawn never changes again.
11. An open request only has the greenhouse's approval while its own grow-out is under way, and a grow-out never changes its line, bench or trays.
12. No seed comes into a packet or leaves it without an entry in its ledger that says how.

## Other rules
### Packets
- The seeds likely alive are the count times the share that sprouted in the latest test, rounded down.
- The latest test is the one with the latest date, or of two on one date, the one entered last. A test can't have a date that hasn't yet begun anywhere in the world. Recording one doesn't change the count.
- Each line has a reserve of at least 10 living seeds. A request dips into it if it would leave fewer, once it and the promises made before it have gone. Leaving exactly the reserve isn't a dip.
- Seeds are promised when the curator approves. Until then a request holds nothing.
- A recount can't go below what's promised. The curator declines a request first.
- A request that would take the last 10 living seeds is refused when it's made.

### The greenhouse step
- Anything else that changes a packet can add the step too, such as a recount or another promise. The step goes away if it's no longer needed, unless bench space has been committed.
- The reason on a request's page names what added the step, with today's figures. Its history keeps the figures of the time.
- A request that dips into the reserve ships after the ordinary ones that were promised before it, so that it doesn't push them in too. Until then, its page tells the curator which to ship first. Its own lab only sees "Ready to ship".
- A promised request that would now take the last 10 living seeds is held until it's made smaller or the packet recovers.
- A request takes one tray for every 50 seeds, rounded up, all on one bench.

### Grow-outs and harvests
- A new bench's name has to differ from the others by more than its case, or spaces at its ends.
- A grow-out is booked, sown, harvested and then taken into stock. It holds its trays until it's harvested or given up.
- The greenhouse manager can also book one with no request, to rescue a weak line.
- Sowing takes seeds from the packet, but never promised ones.
- A harvest only counts as stock once the curator has mixed it into the packet and tested the mix. That test becomes the latest.
- Changing, withdrawing or declining a request frees its trays, unless they've been sown.
- If a grow-out is given up or stocked before its request has shipped, that approval ends. A request that still dips into the reserve needs bench space again.

### People
- A request stays with the lab that it was made in. Someone who leaves the lab no longer sees it.
- Someone who is disabled, or hasn't accepted their invitation, isn't named as an approver, and doesn't count as a lab's head.
- An admin can't change their own role or lab.
- An approval stands if the person who gave it later loses their role.

# Reviews

## 9 January 2027, of d465108
I found no bug that loses seed or data, promises anything twice, or shows a researcher another lab's request. There are two small ones, and some gaps for the owner to decide. Unless it says otherwise, each case starts with a line of 200 seeds, tested at 40 of 50, with a reserve of 60.

### What I tried
- About 110,000 random steps against the built server, by ten people whose roles and labs changed, with hand-overs, tests and grow-outs. Each promise's stage and reason matched my own arithmetic. No call got a 500, and no offered approval, shipment, ending or hand-over was refused.
- Two promises at once, two hand-overs at once, two admins demoting each other, a stranger, a repeated call, a kill and restart, and a change of time zone during a test.
- Test dates from the year 0 to 9999, odd names and numbers, labs coded DRY and DRY2, and inviting an address that's taken.
- In Chromium: a double press, forms left open during someone else's change, losing one's lab or account with a page open, a second person at the same browser, and the sample at a phone's width.
- 25,000 lines on the server and 10,000 in the page, which stayed quick.

### Bugs
1. **A line's gauge can be left showing a request that was never made.** A researcher types 20 in a line's request form, and doesn't send it. Meanwhile another lab is promised 187, so the form goes away. The gauge should now read "10 left alive after the promises", as NOTES.md says. It reads "0 left alive after this" and "This request 20", with no field left to clear.
2. **A request that dips into the reserve can ship before an earlier ordinary one.** Promise 10, then 120, then 5, and commit bench space for the 5. NOTES.md says that it "ships after the ordinary ones that were promised before it", so it should wait for the 10. It shipped at once. The 10 stayed ordinary, so nobody was hurt, and it may be the sentence that's wrong.

### For the owner to decide
I saw each of these. All but the last three follow from a gap or a rule that NOTES.md or README.md names. The worst come first.
1. **A hand-over gets round "nobody approves their own request".** The colleague isn't asked, and only the history shows it.
   - A head asks for 50, hands the request to a researcher, and approves it.
   - A head takes over a researcher's request for 10, changes it to 120, hands it back, and approves it.
   - A curator in a lab asks for 150, which needs the greenhouse, and the head approves. The curator is refused lowering the reserve. They hand the request to a colleague, lower the reserve to 10, promise it and ship it. That leaves 40 alive, with no bench space.
   - If another curator has promised it, the colleague can hand it back once the reserve is lowered. It's then the first curator's own again, and ready to ship.
2. **A manager can drop the replacements for a shipment, with no curator.** After 150 have shipped on 3 trays, the manager is refused giving up the grow-out. They sow 1 seed, and can then give it up. The line has 39 alive and nothing growing.
3. **A manager can sow a line down to nothing.** Six rescues, each sown with half of what was left, took a packet of 40 to 0.
4. **A test from elsewhere can be of one seed.** On a line at 20 of 50, a promise of 120 needs the greenhouse. The curator records 1 of 1, the line counts as 100% alive, and it ships with no bench space. The same entry ends the wait of the curator's own request on a line last tested in 1987.
5. **A promise can leave a due line with no way to test it.** With 20 of its 38 seeds promised, no test can start, and the request can't ship without one.
6. **A head who is the last in a lab can't take over a request that they approved.** So nobody can make it smaller, which is what the ticket set out to cure.
7. **Thousands of open promises on one line slow the console and the list of requests.** Each read took 0.2 s with 1,000 of them, 1 s with 2,000 and 4 s with 4,000.
8. **The request form says "No other lab will see this", but staff may belong to one.** A curator in another lab reads the purpose. A manager in another lab sees who wants how much of which line, as soon as the request dips and before its head has approved it.
9. **Someone who leaves a lab to be a greenhouse manager keeps control of their request,** if it has ever needed the greenhouse. From another lab they changed its quantity, and were offered Withdraw and Hand over.
10. **Two colleagues with one name look the same in the hand-over form,** so the request can go to the wrong one.

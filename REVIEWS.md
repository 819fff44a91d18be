# Reviews

## 9 January 2027, of d465108
I found no bug that loses seed or data, promises anything twice, or shows a researcher another lab's request. There are two small ones, and some gaps for the owner to decide. Unless it says otherwise, each case starts with a line of 200 seeds, tested at 40 of 50, with a reserve of 60.

### What I tried
- About 110,000 random steps against the built server, by ten people whose roles and labs changed, with hand-overs, tests and grow-outs. Each promise's stage and reason matched my own arithmetic. No call got a 500, and no offered approval, shipment, ending or hand-over was refused.
- Two promises at once, two hand-overs at once, two admins demoting each other, a stranger, a repeated call, a kill and restart, and a change of time zone during a test.
- Test dates from the year 0 to 9999, odd names and numbers, labs coded DRY and DRY2, and inviting an address that's taken.
- In Chromium: a double press, forms left open during someone else's change, losing one's lab or account with a page open, a second person at the same browser, and the sample at a phone's width.
- 25,000 lines on the server and 10,000 in the page, which stayed quick.

### Bugs
1. **A line's gauge can be left showing a request that was never made.** A researcher types 20 in a line's request form, and doesn't send it. Meanwhile another lab is promised 187, so the form goes away. The gauge should now read "10 left alive after the promises", as NOTES.md says. It reads "0 left alive after this" and "This request 20", with no field left to clear.
2. **A request that dips into the reserve can ship before an earlier ordinary one.** Promise 10, then 120, then 5, and commit bench space for the 5. NOTES.md says that it "ships after the ordinary ones that were promised before it", so it should wait for the 10. It shipped at once. The 10 stayed ordinary, so nobody was hurt, and it may be the sentence that's wrong.

### For the owner to decide
I saw each of these. All but the last three follow from a gap or a rule that NOTES.md or README.md names. The worst come first.
1. **A hand-over gets round "nobody approves their own request".** The colleague isn't asked, and only the history shows it.
   - A head asks for 50, hands the request to a researcher, and approves it.
   - A head takes over a researcher's request for 10, changes it to 120, hands it back, and approves it.
   - A curator in a lab asks for 150, which needs the greenhouse, and the head approves. The curator is refused lowering the reserve. They hand the request to a colleague, lower the reserve to 10, promise it and ship it. That leaves 40 alive, with no bench space.
   - If another curator has promised it, the colleague can hand it back once the reserve is lowered. It's then the first curator's own again, and ready to ship.
2. **A manager can drop the replacements for a shipment, with no curator.** After 150 have shipped on 3 trays, the manager is refused giving up the grow-out. They sow 1 seed, and can then give it up. The line has 39 alive and nothing growing.
3. **A manager can sow a line down to nothing.** Six rescues, each sown with half of what was left, took a packet of 40 to 0.
4. **A test from elsewhere can be of one seed.** On a line at 20 of 50, a promise of 120 needs the greenhouse. The curator records 1 of 1, the line counts as 100% alive, and it ships with no bench space. The same entry ends the wait of the curator's own request on a line last tested in 1987.
5. **A promise can leave a due line with no way to test it.** With 20 of its 38 seeds promised, no test can start, and the request can't ship without one.
6. **A head who is the last in a lab can't take over a request that they approved.** So nobody can make it smaller, which is what the ticket set out to cure.
7. **Thousands of open promises on one line slow the console and the list of requests.** Each read took 0.2 s with 1,000 of them, 1 s with 2,000 and 4 s with 4,000.
8. **The request form says "No other lab will see this", but staff may belong to one.** A curator in another lab reads the purpose. A manager in another lab sees who wants how much of which line, as soon as the request dips and before its head has approved it.
9. **Someone who leaves a lab to be a greenhouse manager keeps control of their request,** if it has ever needed the greenhouse. From another lab they changed its quantity, and were offered Withdraw and Hand over.
10. **Two colleagues with one name look the same in the hand-over form,** so the request can go to the wrong one.

## 9 January 2027, a second review, of 1428227
The code is as it was for the review above, so I looked elsewhere, and didn't try its findings again. I found no bug that miscounts seed or shows a researcher another lab's request. There are five smaller ones, all to do with the greenhouse. Each case starts with the same line as above.

### What I tried
- Upgrades from four earlier releases, with 3,000 random steps on each release. Every request, history, ledger and grow-out came through, and no later call got a 500. Going back to an earlier release was refused.
- The store's log cut short, altered, emptied and removed, a linked data folder, and two servers on one folder. Damage always got a refusal to start or a warning.
- Invitations and resets: odd addresses, dead links, a disabled account, and a relay that's down, refuses a mail or hangs. Also each role's first HTML for seven screens, and a call from another site.
- Loading the sample twice at once, with one of its addresses taken, and with a kill partway.
- In Chromium: the Greenhouse, Testing and People screens, dialogs while their rows move, two curators editing a line, Back during a confirmation, a slow network, and four other locales and time zones.
- 21,000 requests and 4,000 grow-outs on 5,000 lines. The console, the list of requests, the greenhouse and a line each opened in under 2 s.
- I couldn't try README.md's backup, since this copy of Stet can't run `stet deploy docker`.

### Bugs
1. **Two lines with one name look the same on the Greenhouse screen.** Add HV-1 and HV-2, both named "Bere", and grow a rescue of each. The screen should say which packet to sow from and which to mix a harvest into, since mixing two lines can't be undone. The two rows are identical, and the forms say just "Sow Bere" and "Take Bere into stock". Neither code is shown without following the link, and searching the grow-outs for HV-1 finds nothing.
2. **When a request's own harvest tests poorly, its page blames its quantity and never names the test.** A request for 150 is ready, with 3 trays. Sow 20 on them, harvest 20, and stock those with a test of 5 of 50. That stops the request, as it would leave 5 alive. NOTES.md says that its history and page name the test, "including a harvest's", as they do for another grow-out's harvest. The page says "Its quantity is 150, so this request would leave 5 alive", and the history only says that the harvest was stocked. It goes back to the greenhouse, and once it has trays again it's "Held", still with no test named.
3. **A history can say that a packet has recovered when it has got worse.** A request for 140 has 3 trays. Record a test of 25 of 50, lower the reserve to 20, and give up the grow-out. The step is rightly dropped, and the cause is the new reserve. The history says, for good, "The packet has recovered since its grow-out was booked", though it fell from 160 alive to 100. It says the same if the packet never changed, and an earlier promise was withdrawn. README.md says that the true cause is checked.
4. **One bench can still be added twice, by pasting an invisible character.** Add "East bay" with 3 trays, and then the same with a zero-width space (U+200B) after it. It should be refused, as a doubled space is, since the same trays can then be promised twice. Both show as "East bay", and two requests for 150 each got all 3 trays. A soft hyphen or a left-to-right mark is accepted too.
5. **One long reason hides every grow-out's buttons.** Give up a grow-out with a reason of 174 characters, of the 1,000 allowed, and open the Greenhouse screen 1,280 pixels wide. The reason should wrap. It stays on one line, and pushes the other rows' buttons out of sight until the table is scrolled sideways.

### For the owner to decide
I saw each of these. The worst come first.
1. **A test's date can't be corrected to an earlier one, and the forms fill in today.** A curator adds a line that was tested in 1987 at 45 of 50, and misses the date field. Recording it again with the right date changes nothing, and the line isn't due until 2032. A real result of 10 of 50 from last December then counts as older too. A request for 100 shipped with no bench space, though by that result it leaves 20 alive.
2. **Harvested seed can vanish from the records.** After 150 have shipped, their grow-out yields 380. A manager gives it up, with no curator, and no screen then shows that there was a harvest. Or a curator stocks 38 of 380, and isn't asked why. The table and the ledger then both say that the harvest was 38.
3. **No screen says who gave up a shipped request's grow-out.** Only a curator may do that unsown, but the table has just the reason. The ledger has nothing, and the request's page still shows its 3 trays as committed.
4. **The sowing form doesn't warn that a sowing will stop an ordinary request.** With 100 promised and ready, it offers up to 50 seeds for a rescue. Sowing 40 sent that request to the greenhouse.
5. **Making a request smaller after its trays are sown takes a second set of trays.** Changed from 150 to 140, it needed 3 more while its first 3 were still growing.
6. **Disabling an admin leaves their invitations working.** One that they had sent to a new admin was accepted afterward. The People screen does list it.

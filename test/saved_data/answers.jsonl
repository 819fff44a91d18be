{"call": "reading/one", "arguments": {"lab": "DRY", "number": 1}, "answer": {"summary": {"reference": "DRY-1", "lab": "DRY", "number": 1, "lab_name": "Drought", "requester": "rui", "line": "CASE-1", "line_name": "Bere", "seeds": 10, "made_at": "2027-01-09T05:23:53.794Z"}, "terms": {"lab": "DRY", "number": 1, "seeds": 10, "depth": "ordinary", "hand_overs": 0}, "steps": {"lab_head": "hana", "curator": "cora", "has_greenhouse": false}, "lacks_room": false, "purpose": "A cross", "packet": {"counted": 195, "promised": 130, "germination": {"tested_on": "2026-06-01", "sown": 50, "sprouted": 40}, "reserve": 60}, "ahead": 0, "history": [{"at": "2027-01-09T05:23:53.794Z", "by": "rui", "text": "Asked for 10 seeds."}, {"at": "2027-01-09T05:23:53.795Z", "by": "hana", "text": "Approved 10 seeds, as lab head."}, {"at": "2027-01-09T05:23:53.795Z", "by": "cora", "text": "Promised 10 seeds, as curator."}]}}
{"call": "reading/one", "arguments": {"lab": "DRY", "number": 2}, "answer": {"summary": {"reference": "DRY-2", "lab": "DRY", "number": 2, "lab_name": "Drought", "requester": "rui", "line": "CASE-1", "line_name": "Bere", "seeds": 120, "made_at": "2027-01-09T05:23:53.796Z"}, "terms": {"lab": "DRY", "number": 2, "seeds": 120, "depth": "into_reserve", "hand_overs": 0}, "steps": {"lab_head": "hana", "curator": "cora", "has_greenhouse": true}, "reason": "Its quantity is 120, and the line has changed since this step was added. The request would now leave 52 alive, under the reserve of 60.", "lacks_room": false, "purpose": "A cross", "packet": {"counted": 195, "promised": 130, "germination": {"tested_on": "2026-06-01", "sown": 50, "sprouted": 40}, "reserve": 60}, "ahead": 10, "history": [{"at": "2027-01-09T05:23:53.796Z", "by": "rui", "text": "Asked for 120 seeds."}, {"at": "2027-01-09T05:23:53.796Z", "text": "Greenhouse step added. Its quantity is 120, so this request would leave 56 alive, under the reserve of 60."}, {"at": "2027-01-09T05:23:53.797Z", "by": "hana", "text": "Approved 120 seeds, as lab head."}, {"at": "2027-01-09T05:23:53.797Z", "by": "cora", "text": "Promised 120 seeds, as curator."}]}}
{"call": "reading/one", "arguments": {"lab": "DRY", "number": 3}, "answer": {"summary": {"reference": "DRY-3", "lab": "DRY", "number": 3, "lab_name": "Drought", "requester": "rui", "line": "CASE-1", "line_name": "Bere", "seeds": 5, "made_at": "2027-01-09T05:23:53.798Z"}, "terms": {"lab": "DRY", "number": 3, "seeds": 5, "depth": "ordinary", "hand_overs": 0}, "steps": {"lab_head": "hana", "curator": "cora", "greenhouse": "gus", "has_greenhouse": true}, "lacks_room": false, "purpose": "A cross", "packet": {"counted": 195, "promised": 130, "germination": {"tested_on": "2026-06-01", "sown": 50, "sprouted": 40}, "reserve": 60}, "ahead": 0, "history": [{"at": "2027-01-09T05:23:53.798Z", "by": "rui", "text": "Asked for 5 seeds."}, {"at": "2027-01-09T05:23:53.798Z", "text": "Greenhouse step added. Its quantity is 5, so this request would leave 52 alive, under the reserve of 60."}, {"at": "2027-01-09T05:23:53.799Z", "by": "hana", "text": "Approved 5 seeds, as lab head."}, {"at": "2027-01-09T05:23:53.799Z", "by": "cora", "text": "Promised 5 seeds, as curator."}, {"at": "2027-01-09T05:23:53.800Z", "by": "gus", "text": "Committed 1 tray on North, as greenhouse manager."}, {"at": "2027-01-09T05:23:53.801Z", "by": "cora", "text": "Shipped 5 seeds."}]}}
{"call": "reading/one", "arguments": {"lab": "RUST", "number": 1}, "answer": {"summary": {"reference": "RUST-1", "lab": "RUST", "number": 1, "lab_name": "Rusts", "requester": "oda", "line": "CASE-2", "line_name": "Bere", "seeds": 100, "made_at": "2027-01-09T05:23:53.801Z"}, "terms": {"lab": "RUST", "number": 1, "seeds": 100, "depth": "ordinary", "hand_overs": 0}, "steps": {"lab_head": "omar", "curator": "cora", "has_greenhouse": false}, "lacks_room": false, "purpose": "A cross", "packet": {"counted": 200, "promised": 40, "germination": {"tested_on": "2026-06-01", "sown": 50, "sprouted": 40}, "reserve": 60}, "ahead": 0, "history": [{"at": "2027-01-09T05:23:53.801Z", "by": "oda", "text": "Asked for 100 seeds."}, {"at": "2027-01-09T05:23:53.802Z", "by": "omar", "text": "Approved 100 seeds, as lab head."}, {"at": "2027-01-09T05:23:53.803Z", "by": "cora", "text": "Promised 100 seeds, as curator."}, {"at": "2027-01-09T05:23:53.805Z", "by": "cy", "text": "Declined: Not now"}]}}
{"call": "reading/one", "arguments": {"lab": "DRY", "number": 4}, "answer": {"summary": {"reference": "DRY-4", "lab": "DRY", "number": 4, "lab_name": "Drought", "requester": "cy", "line": "CASE-2", "line_name": "Bere", "seeds": 40, "made_at": "2027-01-09T05:23:53.803Z"}, "terms": {"lab": "DRY", "number": 4, "seeds": 40, "depth": "ordinary", "hand_overs": 0}, "steps": {"lab_head": "hana", "curator": "cora", "has_greenhouse": false}, "lacks_room": false, "purpose": "A cross", "packet": {"counted": 200, "promised": 40, "germination": {"tested_on": "2026-06-01", "sown": 50, "sprouted": 40}, "reserve": 60}, "ahead": 0, "history": [{"at": "2027-01-09T05:23:53.803Z", "by": "cy", "text": "Asked for 40 seeds."}, {"at": "2027-01-09T05:23:53.803Z", "text": "Greenhouse step added. Its quantity is 40, so this request would leave 48 alive, under the reserve of 60."}, {"at": "2027-01-09T05:23:53.804Z", "by": "hana", "text": "Approved 40 seeds, as lab head."}, {"at": "2027-01-09T05:23:53.805Z", "by": "cora", "text": "Promised 40 seeds, as curator."}, {"at": "2027-01-09T05:23:53.805Z", "text": "Greenhouse step no longer needed. The other promises on this line changed."}]}}
{"call": "reading/one", "arguments": {"lab": "DRY", "number": 5}, "answer": {"summary": {"reference": "DRY-5", "lab": "DRY", "number": 5, "lab_name": "Drought", "requester": "gia", "line": "CASE-3", "line_name": "Bere", "seeds": 150, "made_at": "2027-01-09T05:23:53.807Z"}, "terms": {"lab": "DRY", "number": 5, "seeds": 150, "depth": "into_reserve", "hand_overs": 0}, "steps": {"lab_head": "hana", "curator": "cora", "has_greenhouse": true}, "reason": "Its quantity is 150, and the line has changed since this step was added. The request would now leave 32 alive, under the reserve of 60.", "lacks_room": false, "purpose": "A cross", "packet": {"counted": 190, "promised": 150, "germination": {"tested_on": "2026-06-01", "sown": 50, "sprouted": 40}, "reserve": 60}, "ahead": 0, "history": [{"at": "2027-01-09T05:23:53.807Z", "by": "gia", "text": "Asked for 150 seeds."}, {"at": "2027-01-09T05:23:53.807Z", "text": "Greenhouse step added. Its quantity is 150, so this request would leave 40 alive, under the reserve of 60."}, {"at": "2027-01-09T05:23:53.807Z", "by": "hana", "text": "Approved 150 seeds, as lab head."}, {"at": "2027-01-09T05:23:53.809Z", "by": "cora", "text": "Promised 150 seeds, as curator."}, {"at": "2027-01-09T05:23:53.809Z", "by": "gus", "text": "Committed 3 trays on North, as greenhouse manager."}, {"at": "2027-01-09T05:23:53.811Z", "by": "gia", "text": "Gave up the grow-out, which takes back the greenhouse's approval: Mildew"}]}}
{"call": "reading/one", "arguments": {"lab": "DRY", "number": 6}, "answer": {"summary": {"reference": "DRY-6", "lab": "DRY", "number": 6, "lab_name": "Drought", "requester": "rui", "line": "CASE-4", "line_name": "Bere", "seeds": 140, "made_at": "2027-01-09T05:23:53.811Z"}, "terms": {"lab": "DRY", "number": 6, "seeds": 140, "depth": "ordinary", "hand_overs": 0}, "steps": {"lab_head": "hana", "curator": "cora", "has_greenhouse": false}, "lacks_room": false, "purpose": "A cross", "packet": {"counted": 200, "promised": 150, "germination": {"tested_on": "2026-06-01", "sown": 50, "sprouted": 40}, "reserve": 20}, "ahead": 0, "history": [{"at": "2027-01-09T05:23:53.811Z", "by": "rui", "text": "Asked for 140 seeds."}, {"at": "2027-01-09T05:23:53.811Z", "text": "Greenhouse step added. Its quantity is 140, so this request would leave 48 alive, under the reserve of 60."}, {"at": "2027-01-09T05:23:53.812Z", "by": "hana", "text": "Approved 140 seeds, as lab head."}, {"at": "2027-01-09T05:23:53.813Z", "by": "cora", "text": "Promised 140 seeds, as curator."}, {"at": "2027-01-09T05:23:53.815Z", "by": "gus", "text": "Committed 3 trays on North, as greenhouse manager."}, {"at": "2027-01-09T05:23:53.819Z", "by": "cora", "text": "Took the harvest into stock, which ends the greenhouse's commitment."}, {"at": "2027-01-09T05:23:53.819Z", "text": "Greenhouse step no longer needed. It had stopped dipping into the reserve before its grow-out ended."}, {"at": "2027-01-09T05:23:53.819Z", "text": "Greenhouse step added. A harvest was mixed in, and the packet tested at 18%, so this request would leave 10 alive, under the reserve of 20."}, {"at": "2027-01-09T05:23:53.820Z", "text": "Greenhouse step no longer needed. A later test was struck out. The germination test of Jun 1, 2026 came in at 80%."}]}}
{"call": "reading/one", "arguments": {"lab": "DRY", "number": 7}, "answer": {"summary": {"reference": "DRY-7", "lab": "DRY", "number": 7, "lab_name": "Drought", "requester": "rui", "line": "CASE-4", "line_name": "Bere", "seeds": 10, "made_at": "2027-01-09T05:23:53.813Z"}, "terms": {"lab": "DRY", "number": 7, "seeds": 10, "depth": "ordinary", "hand_overs": 0}, "steps": {"lab_head": "hana", "curator": "cora", "greenhouse": "gus", "has_greenhouse": true}, "lacks_room": false, "purpose": "A cross", "packet": {"counted": 200, "promised": 150, "germination": {"tested_on": "2026-06-01", "sown": 50, "sprouted": 40}, "reserve": 20}, "ahead": 140, "history": [{"at": "2027-01-09T05:23:53.813Z", "by": "rui", "text": "Asked for 10 seeds."}, {"at": "2027-01-09T05:23:53.813Z", "text": "Greenhouse step added. Its quantity is 10, so this request would leave 40 alive, under the reserve of 60."}, {"at": "2027-01-09T05:23:53.814Z", "by": "hana", "text": "Approved 10 seeds, as lab head."}, {"at": "2027-01-09T05:23:53.814Z", "by": "cora", "text": "Promised 10 seeds, as curator."}, {"at": "2027-01-09T05:23:53.816Z", "by": "gus", "text": "Committed 1 tray on North, as greenhouse manager."}, {"at": "2027-01-09T05:23:53.819Z", "text": "Put on hold. The germination test of Jan 9, 2027 came in at 18%, so this request would leave 9 alive, and a line keeps its last 10."}, {"at": "2027-01-09T05:23:53.820Z", "text": "No longer on hold. A later test was struck out. The germination test of Jun 1, 2026 came in at 80%."}]}}
{"call": "reading/one", "arguments": {"lab": "DRY", "number": 8}, "answer": {"summary": {"reference": "DRY-8", "lab": "DRY", "number": 8, "lab_name": "Drought", "requester": "rui", "line": "CASE-5", "line_name": "Bere", "seeds": 180, "made_at": "2027-01-09T05:23:53.821Z"}, "terms": {"lab": "DRY", "number": 8, "seeds": 180, "depth": "into_reserve", "hand_overs": 0}, "steps": {"lab_head": "hana", "curator": "cora", "greenhouse": "gus", "has_greenhouse": true}, "reason": "Its quantity is 180, and the line has changed since this step was added. The request would now leave 10 alive, under the reserve of 60.", "lacks_room": false, "purpose": "A cross", "packet": {"counted": 193, "promised": 180, "germination": {"tested_on": "2026-06-01", "sown": 50, "sprouted": 40}, "reserve": 60}, "ahead": 0, "history": [{"at": "2027-01-09T05:23:53.821Z", "by": "rui", "text": "Asked for 180 seeds."}, {"at": "2027-01-09T05:23:53.821Z", "text": "Greenhouse step added. Its quantity is 180, so this request would leave 16 alive, under the reserve of 60."}, {"at": "2027-01-09T05:23:53.821Z", "by": "hana", "text": "Approved 180 seeds, as lab head."}, {"at": "2027-01-09T05:23:53.822Z", "by": "cora", "text": "Promised 180 seeds, as curator."}, {"at": "2027-01-09T05:23:53.823Z", "by": "gus", "text": "Committed 4 trays on North, as greenhouse manager."}, {"at": "2027-01-09T05:23:53.824Z", "text": "Put on hold. The germination test started on Jan 9, 2027 took 10 seeds, so this request would leave 8 alive, and a line keeps its last 10."}, {"at": "2027-01-09T05:23:53.826Z", "text": "No longer on hold. The packet was recounted."}]}}
{"call": "reading/one", "arguments": {"lab": "DRY", "number": 9}, "answer": {"summary": {"reference": "DRY-9", "lab": "DRY", "number": 9, "lab_name": "Drought", "requester": "cy", "line": "CASE-6", "line_name": "Orkney Bere", "seeds": 140, "made_at": "2027-01-09T05:23:53.826Z"}, "terms": {"lab": "DRY", "number": 9, "seeds": 140, "depth": "into_reserve", "hand_overs": 0}, "steps": {"lab_head": "hana", "curator": "cora", "has_greenhouse": true}, "reason": "Its quantity is 140, so this request would leave 48 alive, under the reserve of 60.", "lacks_room": false, "purpose": "A cross", "packet": {"counted": 200, "promised": 140, "germination": {"tested_on": "2026-06-01", "sown": 50, "sprouted": 40}, "reserve": 60}, "ahead": 0, "history": [{"at": "2027-01-09T05:23:53.826Z", "by": "cy", "text": "Asked for 140 seeds."}, {"at": "2027-01-09T05:23:53.826Z", "text": "Greenhouse step added. Its quantity is 140, so this request would leave 48 alive, under the reserve of 60."}, {"at": "2027-01-09T05:23:53.827Z", "by": "hana", "text": "Approved 140 seeds, as lab head."}, {"at": "2027-01-09T05:23:53.828Z", "by": "cora", "text": "Promised 140 seeds, as curator."}]}}
{"call": "ledger/of_line", "arguments": {"code": "CASE-1"}, "answer": {"tests": [{"entry": 0, "germination": {"tested_on": "2026-06-01", "sown": 50, "sprouted": 40}, "is_struck_out": false}], "entries": [{"at": "2027-01-09T05:23:53.801Z", "by": "cora", "text": "Shipped 5 seeds", "counted": 195}, {"at": "2027-01-09T05:23:53.790Z", "by": "cora", "text": "Added to the vault", "counted": 200}], "refusal_to_strike_out": "A line's only remaining test can't be struck out. If it's wrong, record the right one first."}}
{"call": "ledger/of_line", "arguments": {"code": "CASE-2"}, "answer": {"tests": [{"entry": 0, "germination": {"tested_on": "2026-06-01", "sown": 50, "sprouted": 40}, "is_struck_out": false}], "entries": [{"at": "2027-01-09T05:23:53.791Z", "by": "cora", "text": "Added to the vault", "counted": 200}], "refusal_to_strike_out": "A line's only remaining test can't be struck out. If it's wrong, record the right one first."}}
{"call": "ledger/of_line", "arguments": {"code": "CASE-3"}, "answer": {"tests": [{"entry": 0, "germination": {"tested_on": "2026-06-01", "sown": 50, "sprouted": 40}, "is_struck_out": false}], "entries": [{"at": "2027-01-09T05:23:53.810Z", "by": "gia", "text": "Sowed 10 seeds in the greenhouse", "counted": 190}, {"at": "2027-01-09T05:23:53.791Z", "by": "cora", "text": "Added to the vault", "counted": 200}], "refusal_to_strike_out": "A line's only remaining test can't be struck out. If it's wrong, record the right one first."}}
{"call": "ledger/of_line", "arguments": {"code": "CASE-4"}, "answer": {"tests": [{"entry": 3, "germination": {"tested_on": "2027-01-09", "sown": 50, "sprouted": 9}, "is_struck_out": true}, {"entry": 0, "germination": {"tested_on": "2026-06-01", "sown": 50, "sprouted": 40}, "is_struck_out": false}], "entries": [{"at": "2027-01-09T05:23:53.820Z", "by": "cora", "text": "Struck out the test of Jan 9, 2027, in which 9 of 50 sprouted: Misread", "counted": 200}, {"at": "2027-01-09T05:23:53.819Z", "by": "cora", "text": "Mixed in 20 from a harvest of 20, and tested at 18%", "counted": 200}, {"at": "2027-01-09T05:23:53.818Z", "by": "gus", "text": "Sowed 20 seeds in the greenhouse", "counted": 180}, {"at": "2027-01-09T05:23:53.817Z", "by": "cora", "text": "Reserve changed from 60 to 20", "counted": 200}, {"at": "2027-01-09T05:23:53.792Z", "by": "cora", "text": "Added to the vault", "counted": 200}], "refusal_to_strike_out": "A line's only remaining test can't be struck out. If it's wrong, record the right one first."}}
{"call": "ledger/of_line", "arguments": {"code": "CASE-5"}, "answer": {"tests": [{"entry": 0, "germination": {"tested_on": "2026-06-01", "sown": 50, "sprouted": 40}, "is_struck_out": false}], "entries": [{"at": "2027-01-09T05:23:53.826Z", "by": "cora", "text": "Recounted from 190: Found some", "counted": 193}, {"at": "2027-01-09T05:23:53.825Z", "by": "cora", "text": "Abandoned the test: Mold", "counted": 190}, {"at": "2027-01-09T05:23:53.824Z", "by": "cora", "text": "Took 10 seeds for a test", "counted": 190}, {"at": "2027-01-09T05:23:53.793Z", "by": "cora", "text": "Added to the vault", "counted": 200}], "refusal_to_strike_out": "A line's only remaining test can't be struck out. If it's wrong, record the right one first."}}
{"call": "ledger/of_line", "arguments": {"code": "CASE-6"}, "answer": {"tests": [{"entry": 0, "germination": {"tested_on": "2026-06-01", "sown": 50, "sprouted": 40}, "is_struck_out": false}], "entries": [{"at": "2027-01-09T05:23:53.793Z", "by": "cora", "text": "Added to the vault", "counted": 200}], "refusal_to_strike_out": "A line's only remaining test can't be struck out. If it's wrong, record the right one first."}}
{"call": "lines/list", "arguments": {}, "answer": [{"code": "CASE-1", "name": "Bere", "origin": "Orkney", "traits": "", "packet": {"counted": 195, "promised": 130, "germination": {"tested_on": "2026-06-01", "sown": 50, "sprouted": 40}, "reserve": 60}}, {"code": "CASE-2", "name": "Bere", "origin": "Orkney", "traits": "", "packet": {"counted": 200, "promised": 40, "germination": {"tested_on": "2026-06-01", "sown": 50, "sprouted": 40}, "reserve": 60}}, {"code": "CASE-3", "name": "Bere", "origin": "Orkney", "traits": "", "packet": {"counted": 190, "promised": 150, "germination": {"tested_on": "2026-06-01", "sown": 50, "sprouted": 40}, "reserve": 60}}, {"code": "CASE-4", "name": "Bere", "origin": "Orkney", "traits": "", "packet": {"counted": 200, "promised": 150, "germination": {"tested_on": "2026-06-01", "sown": 50, "sprouted": 40}, "reserve": 20}}, {"code": "CASE-5", "name": "Bere", "origin": "Orkney", "traits": "", "packet": {"counted": 193, "promised": 180, "germination": {"tested_on": "2026-06-01", "sown": 50, "sprouted": 40}, "reserve": 60}}, {"code": "CASE-6", "name": "Orkney Bere", "origin": "Orkney", "traits": "", "packet": {"counted": 200, "promised": 140, "germination": {"tested_on": "2026-06-01", "sown": 50, "sprouted": 40}, "reserve": 60}}]}
{"call": "grow_outs/list", "arguments": {}, "answer": [{"number": 5, "growth": "booked", "is_over": false, "may_give_up": false, "since": "2027-01-09T05:23:53.823Z", "line": "CASE-5", "line_name": "Bere", "packet": {"counted": 193, "promised": 180, "germination": {"tested_on": "2026-06-01", "sown": 50, "sprouted": 40}, "reserve": 60}, "bench": "North", "trays": 4, "request": ["DRY", 8]}, {"number": 4, "growth": "booked", "is_over": false, "may_give_up": false, "since": "2027-01-09T05:23:53.816Z", "line": "CASE-4", "line_name": "Bere", "packet": {"counted": 200, "promised": 150, "germination": {"tested_on": "2026-06-01", "sown": 50, "sprouted": 40}, "reserve": 20}, "bench": "North", "trays": 1, "request": ["DRY", 7]}, {"number": 1, "growth": "booked", "is_over": false, "may_give_up": true, "since": "2027-01-09T05:23:53.800Z", "line": "CASE-1", "line_name": "Bere", "packet": {"counted": 195, "promised": 130, "germination": {"tested_on": "2026-06-01", "sown": 50, "sprouted": 40}, "reserve": 60}, "bench": "North", "trays": 1, "request": ["DRY", 3]}, {"number": 3, "growth": {"stocked": 20}, "ended_harvest": {"seeds": 20, "by": "cora"}, "is_over": true, "may_give_up": false, "since": "2027-01-09T05:23:53.819Z", "line": "CASE-4", "line_name": "Bere", "packet": {"counted": 200, "promised": 150, "germination": {"tested_on": "2026-06-01", "sown": 50, "sprouted": 40}, "reserve": 20}, "bench": "North", "trays": 3, "request": ["DRY", 6]}, {"number": 2, "growth": {"given_up": "Mildew"}, "is_over": true, "may_give_up": false, "since": "2027-01-09T05:23:53.811Z", "line": "CASE-3", "line_name": "Bere", "packet": {"counted": 190, "promised": 150, "germination": {"tested_on": "2026-06-01", "sown": 50, "sprouted": 40}, "reserve": 60}, "bench": "North", "trays": 3, "request": ["DRY", 5]}]}
{"call": "benches/list", "arguments": {}, "answer": [{"name": "North", "trays": 30, "committed": 6}]}

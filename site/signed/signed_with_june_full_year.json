{"draft":"Results for the six months ended 30 June 2026\n| €m | H1 2026 | H1 2025 | FY 2025 |\n| Fees | 11 | 12 | 23 |\n\nFees for the year ended 31 December 2025 were €25m.","tags":[[94,{"concept":"Fees","basis":{"span":"six_months","date":"2026-06-30","currency":"EUR"},"scale":"millions","is_reversed":false}],[99,{"concept":"Fees","basis":{"span":"six_months","date":"2025-06-30","currency":"EUR"},"scale":"millions","is_reversed":false}],[104,{"concept":"Fees","basis":{"span":"year","date":"2025-06-30","currency":"EUR"},"scale":"millions","is_reversed":false}],[156,{"concept":"Fees","basis":{"span":"year","date":"2025-12-31","currency":"EUR"},"scale":"millions","is_reversed":false}]],"sums":[],"breakdowns":[],"notes":[],"sign_off":{"remark":{"reviewer":"Ines","text":"Fit to file.","at":"2027-03-01T09:00:00.000252Z"},"fingerprint":"b570a95fac9977bbb8dbe106697fd9a28154a404dc704eb4b5d9b9a0e2086a37","facts_fingerprint":"dbf1362be7522ffdb45644b80a67bb6f9520a4e5b1444217d247dbc2b2bd06f7"}}
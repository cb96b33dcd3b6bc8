{"draft":"Results for the year ended 31 December 2026\nFees were €2.9m (2025: €2.4m).\nIncome\n| €m | 2026 | 2025 |\n|-|-|-|\n| Fees | 2.9 | 2.7 |\n| Loans | 5.0 | 6.0 |","tags":[[126,{"concept":"Fees","basis":{"span":"year","date":"2026-12-31","currency":"EUR"},"scale":"millions","is_reversed":false}],[132,{"concept":"Fees","basis":{"span":"year","date":"2025-12-31","currency":"EUR"},"scale":"millions","is_reversed":false}],[148,{"concept":"Loans","basis":{"span":"year","date":"2026-12-31","currency":"EUR"},"scale":"millions","is_reversed":false}],[154,{"concept":"Loans","basis":{"span":"year","date":"2025-12-31","currency":"EUR"},"scale":"millions","is_reversed":false}],[54,{"concept":"Fees","basis":{"span":"year","date":"2026-12-31","currency":"EUR"},"scale":"millions","is_reversed":false}],[69,{"concept":"Fees","basis":{"span":"nine_months","date":"2025-12-31","currency":"EUR"},"scale":"millions","is_reversed":false}]],"sums":[],"breakdowns":[],"notes":[],"sign_off":{"remark":{"reviewer":"Ines","text":"Fit to file.","at":"2027-03-01T09:00:00.000252Z"},"fingerprint":"a9389c5eba9d3aa1ac7eadd60bfb5957109879213a53407f5d5173ff85dd94d3","facts_fingerprint":"c3544b77ccf9551d3fb5248dafb22183b6080e691ff6025a5f128ff53127c0e6"}}

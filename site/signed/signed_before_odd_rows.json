{"draft":"Results for the year ended 31 December 2026\n€m                2026    2025\nInterest            50*     40*\nEurope              31      30\nU.S.                21       –\nAsia..........       5       4\n\nFees were €76m.","tags":[[129,{"concept":"Europe","basis":{"span":"year","date":"2026-12-31","currency":"EUR"},"scale":"millions","is_reversed":false}],[137,{"concept":"Europe","basis":{"span":"year","date":"2025-12-31","currency":"EUR"},"scale":"millions","is_reversed":false}],[215,{"concept":"Fees","basis":{"span":"year","date":"2026-12-31","currency":"EUR"},"scale":"millions","is_reversed":false}],[97,{"concept":"Item 50","basis":{"span":"year","date":"2026-12-31","currency":"EUR"},"scale":"millions","is_reversed":false}],[105,{"concept":"Item 40","basis":{"span":"year","date":"2026-12-31","currency":"EUR"},"scale":"millions","is_reversed":false}],[160,{"concept":"Fees","basis":{"span":"year","date":"2026-12-31","currency":"EUR"},"scale":"millions","is_reversed":false}],[194,{"concept":"Item 5","basis":{"span":"year","date":"2026-12-31","currency":"EUR"},"scale":"millions","is_reversed":false}],[202,{"concept":"Item 4","basis":{"span":"year","date":"2026-12-31","currency":"EUR"},"scale":"millions","is_reversed":false}]],"sums":[],"breakdowns":[],"notes":[[{"subject":{"concept":"Fees","basis":{"span":"year","date":"2026-12-31","currency":"EUR"}}},{"remark":{"reviewer":"Ines","text":"Fit to file.","at":"2027-03-01T09:00:00.000252Z"},"evidence":[{"concept":"Fees","printed":"21","scale":"millions","is_reversed":false,"reading":{"steps":"21","half_step":"500000000000000000000"}},{"concept":"Fees","printed":"€76m","scale":"millions","is_reversed":false,"reading":{"steps":"76","half_step":"500000000000000000000"}}]}]],"sign_off":{"remark":{"reviewer":"Ines","text":"Fit to file.","at":"2027-03-01T09:00:00.000252Z"},"fingerprint":"d1d6f35a039d73b96472489e1d3028d18ea2f3aab927ee95db316a07baf01a91","facts_fingerprint":"6de01e39fd1bfebaca788837bbe30bc46d5a310a408d6bf4cd0d9f6af147f095"}}